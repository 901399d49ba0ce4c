// The drawing of the pond.
import ./cast { initial_of, name_of }
import ./frog_art { FrogArt }
import ./game
import ./layout { drawing_width, middle }
import ./rules/square { FrogSize }
import ./scenery { Rocks, Scenery }
import ./totals { WaterTotal }

pub view Board() {
  pond = game.puzzle.pond
  width = drawing_width(pond.side)

  <svg
    id="pond"
    viewBox="0 0 {width} {width}"
    role="group"
    aria-label="The pond, {pond.side} cells each way"
  >
    <Scenery pond={pond}/>
    for i, total in game.puzzle.clues.totals key i {
      <WaterTotal
        pond={pond}
        total={total}
        sizes={game.sheet.sizes()}
        is_final={game.sheet.is_complete()}
      />
    }
    <Rocks pond={pond}/>
    for frog in pond.frogs() { <Frog frog={frog} size={game.sheet.size_of(frog)}/> }
  </svg>
}

view Frog(frog: Size, size: FrogSize?) {
  seat = game.puzzle.pond.seats[frog]

  <g
    id="frog-{frog}"
    class="frog"
    class.waiting={size is none}
    class.puffed={(size else 1) > 1}
    transform="translate({middle(seat.column)} {middle(seat.row)})"
    role="img"
    aria-label={name_of(frog)}
  >
    <path class="lily-pad" d="M0 0L-21 9A23 23 0 1 1 -14 18Z"/>
    <g class="figure">
      <FrogArt
        frog={frog}
        size={size else 1}
        belly={size.map(known => "{known}") else "?"}
        is_given={game.sheet.is_given(frog)}
      />
    </g>
    <g class="tag"><circle r="7.5"/><text y="3.6">{initial_of(frog)}</text></g>
  </g>
}
