// A total of open water: a sign on the bank, and a bubble in each cell that's open so far.
import ./cast { line_name }
import ./layout { bank_width, cell_width, edge, middle }
import ./rules/clues { Total }
import ./rules/pond { Pond }
import ./rules/square { FrogSize }
import ./rules/water { open_water }

pub view WaterTotal(pond: Pond, total: Total, sizes: [FrogSize], is_final: Bool) {
  water = open_water(pond, sizes, total.line)
  is_row = total.line.direction == :row
  (along, across) = (bank_width / 2, middle(total.line.index))

  <g
    class="total"
    class.met={water == total.water}
    class.missed={total.is_missed(water, is_final)}
    transform={if is_row { "translate({along} {across})" } else { "translate({across} {along})" }}
    role="img"
  >
    <title>"Open water in {line_name(total.line)}: needs {total.water}, has {water}"</title>

    // Every cell gets a bubble, and the rocks and frogs are drawn over theirs.
    <g transform="rotate({if is_row { 0 } else { 90 }}) translate({-along} 0)">
      <rect
        class="lane"
        x={edge(0)}
        y={-cell_width / 2}
        width={pond.side * cell_width}
        height={cell_width}
      />
      for position in 0..pond.side { <circle class="bubble" cx={middle(position)} r="4"/> }
      <path class="sign" d="M30 -10L41 0L30 10A14.2 14.2 0 1 1 30 -10Z"/>
    </g>
    <text y="6">"{total.water}"</text>
  </g>
}
