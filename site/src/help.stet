// How to play.
import widgets/shortcuts
import ./cast { name_of }
import ./commands
import ./rules/order { Order }
import ./rules/pond { Pond }
import ./rules/puffing { puff }
import ./rules/square { Cell }
import ./thumbnail { Thumbnail }

pub view Help() {
  <div class="help">
    <div>
      <p>
        "Every frog hopes to look bigger than the ox. One at a time, each swells into the largest square that fits around its seat: 1, 3, 5, 7 or 9 cells wide."
      </p>
      <p>
        "It stops when it touches a bank, a rock or another frog, even at a corner. A frog that's still waiting fills one cell."
      </p>
      <ol>
        <li>
          <b>"Find every size. "</b>
          "A dark belly shows a size that's given. A sign on the bank counts the cells of open water that are left in its row or column. "
          "“Cross out overlaps” crosses out the sizes that would overlap a frog that already has one. It goes by your marks, right or wrong."
        </li>
        <li>
          <b>"Work out who went first. "</b>
          "Draw an arrow from a frog to one that puffed after it, and the line-up follows. Arrows that go round in a circle turn red."
        </li>
        <li>
          <b>"Use what the ox saw. "</b>
          "In some ponds, an arrow with an eye on it is a sighting: one frog puffed before the other, though not necessarily just before. The sizes have to come from an order that obeys every sighting. You can't erase one, and it's dashed while your line-up goes against it."
        </li>
        <li>
          <b>"Let them puff! "</b>
          "The sizes have one solution, and any line-up that produces them wins."
        </li>
      </ol>
    </div>
    <div>
      <div class="examples"><Example first={0}/><Example first={1}/></div>
      <p class="muted">"Tab to a frog and press Enter to select it. Then type its size."</p>
      <shortcuts.Sheet commands={commands.named}/>
    </div>
  </div>
}

// Two frogs that want the same water.
view Example(first: Size) {
  pond = Pond.of(8, [], [Cell { row: 3, column: 2 }, Cell { row: 4, column: 5 }]) else return
  order = Order.of([first, 1 - first]) else return
  sizes = puff(pond, order)

  <figure>
    <Thumbnail pond={pond} sizes={sizes}/>
    <figcaption>"{name_of(first)} goes first: {sizes[0]} and {sizes[1]}"</figcaption>
  </figure>
}
