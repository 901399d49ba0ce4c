// The order in which the frogs will puff, and the lists of sightings and arrows.
import icons { Icon }
import extra/sortable { Sortable }
import ./cast { in_words, name_of }
import ./frog_art { Portrait }
import ./game
import ./show

pub view LineUp() {
  <h3>"Line-up " <small>"Drag the frogs into order, or draw arrows."</small></h3>
  <Sortable
    class="line-up"
    items={game.sheet.order.frogs}
    id={frog => frog}
    name={frog => name_of(frog)}
    label="Line-up"
    flow={:across}
    on.move={move_frog(value)}
  >
    view row(frog) {
      turn = game.sheet.order.turn_of(frog) + 1
      <span class="turn" class.puffing={show.turns_taken == turn and not show.is_won}>
        <small>"{turn}"</small>
        <Portrait frog={frog}/>
        <b>{name_of(frog)}</b>
      </span>
    }
  </Sortable>
  if not game.sheet.sightings().is_empty() { <SightingList/> }
  if not game.sheet.arrows.is_empty() { <ArrowList/> }
}

fn move_frog(move: sortable.Move<Size>) {
  var frogs = copy game.sheet.order.frogs
  move.apply(edit frogs, frog => frog)
  game.change(sheet => sheet.line_up(frogs))
}

view SightingList() {
  <ul class="sighting-list" aria-label="Sightings">
    for sighting in game.sheet.sightings() key (sighting.from, sighting.to) {
      <li data-standing={game.standing_of(sighting).name}>
        <Icon name={icons.eye}/>"Seen: {in_words(sighting)}"
      </li>
    }
  </ul>
}

view ArrowList() {
  <ul class="arrow-list" aria-label="Arrows" tabindex="-1">
    for arrow in game.sheet.arrows key (arrow.from, arrow.to) {
      (from, to) = (name_of(arrow.from), name_of(arrow.to))
      <li data-standing={game.standing_of(arrow).name}>
        <button
          class="small"
          aria-label="Erase {from} before {to}"
          on.click={game.change(sheet => sheet.erase_arrow(arrow))}
        >
          "{from} → {to}" <Icon name={icons.x}/>
        </button>
      </li>
    }
  </ul>
}
