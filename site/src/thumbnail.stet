// A small picture of a pond.
import ./frog_art { FrogArt }
import ./layout { cell_width, edge, middle }
import ./rules/pond { Pond }
import ./rules/square { FrogSize }
import ./scenery { Rocks }

pub view Thumbnail(pond: Pond, sizes: [FrogSize]) {
  width = pond.side * cell_width

  <svg class="thumbnail" viewBox="{edge(0)} {edge(0)} {width} {width}" aria-hidden="true">
    <Rocks pond={pond}/>
    for frog, seat in pond.seats key frog {
      <g transform="translate({middle(seat.column)} {middle(seat.row)})">
        <FrogArt frog={frog} size={sizes[frog]}/>
      </g>
    }
  </svg>
}
