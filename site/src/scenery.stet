// The parts of the pond that never move: its banks, its water and its rocks.
import ./layout { bank_width, cell_width, drawing_width, edge, middle }
import ./rules/pond { Pond }

pub view Scenery(pond: Pond) {
  width = drawing_width(pond.side)
  water_width = pond.side * cell_width

  <g aria-hidden="true">
    <rect class="bank" width={width} height={width} rx="22"/>
    <rect
      class="shore"
      x={edge(0) - 5}
      y={edge(0) - 5}
      width={water_width + 10}
      height={water_width + 10}
      rx="9"
    />
    <rect class="water" x={edge(0)} y={edge(0)} width={water_width} height={water_width} rx="4"/>
    for index in 0..pond.side {
      <text class="index" x={middle(index)} y={bank_width / 2 + 2}>"{index + 1}"</text>
      <text class="index" x={bank_width / 2 - 2} y={middle(index) + 4}>"{index + 1}"</text>
      if index > 0 {
        <path
          class="grid"
          d="M{edge(index)} {edge(0)}v{water_width}M{edge(0)} {edge(index)}h{water_width}"
        />
      }

      // The plants keep to the two banks that have no numbers.
      <Plant kind={index * 3 % 7} x={middle(index)} y={width - 7}/>
      <Plant kind={(index * 3 + 4) % 7} x={width - 18} y={edge(index + 1)}/>
    }
  </g>
}

pub view Rocks(pond: Pond) {
  <g>
    for i, rock in pond.rocks key i {
      <g
        class="rock"
        role="img"
        aria-label="Rock in row {rock.row + 1}, column {rock.column + 1}"
        transform="translate({middle(rock.column)} {middle(rock.row)})"
      >
        <path class="stone" d="M-17 -8L-10 -17H9L17 -10V12L12 17H-12L-17 11Z"/>
        <path class="facet" d="M-13 -7L-8 -14H7L13 -8L8 3H-7Z"/>
        <path class="crack" d="M8 3L12 12M-7 3L-11 11"/>
      </g>
    }
  </g>
}

// Some kinds are bare ground.
view Plant(kind: Int, x: Int, y: Int) {
  <g transform="translate({x} {y})">
    match kind {
      0 | 5 => {
        <path class="stem" d="M0 0V-18M-2 0Q-3 -10 -9 -16M2 0Q4 -8 7 -13"/>
        <path class="cattail" d="M0 -16V-23M7 -12L9 -17"/>
      }
      2 => {
        <path class="stem" d="M0 0V-12M0 0Q2 -5 6 -6"/>
        <circle class="petals" cy="-15" r="3.2"/>
      }
      3 | 4 => <path class="stem" d="M0 -4V-13M-3 -4L-6 -10M3 -4L6 -11"/>
      else => {}
    }
  </g>
}
