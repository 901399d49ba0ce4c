// The drawing of the pond.
import ./arrow_art { Arrows }
import ./cast { initial_of, name_of }
import ./frog_art { BellyText, FrogArt }
import ./game
import ./hand
import ./hinting
import ./label_layout {
  floating_baseline, floating_radius, floating_spacing, floating_y, letter_place, letter_radius,
  letter_scale, perch_at,
}
import ./layout { drawing_width, middle, outline_of, outline_of_overlap }
import ./rules/square { FrogSize }
import ./scenery { Rocks, Scenery }
import ./show
import ./totals { WaterTotal }

pub view Board() {
  pond = game.puzzle.pond
  width = drawing_width(pond.side)
  sizes: List<FrogSize> = show.drawn_sizes.map(size => size else 1)
  perches =
    pond.frogs().map(frog => perch_at(pond.seats[frog], sizes[frog], floating_sizes(frog).size))

  <svg
    id="pond"
    class.won={show.is_won}
    viewBox="0 0 {width} {width}"
    role="group"
    on.touchmove={if hand.is_pressing() { event.prevent_default() }}
    // Otherwise the browser would drag any selected text that spans the pond.
    on.dragstart={event.prevent_default()}
    aria-label="The pond, {pond.side} cells each way"
  >
    <Scenery pond={pond}/>
    for i, total in game.puzzle.clues.totals key i {
      <WaterTotal
        pond={pond}
        total={total}
        sizes={sizes}
        is_final={not show.drawn_sizes.has(none)}
      />
    }
    <Rocks pond={pond}/>
    for frog, size in show.drawn_sizes key frog { <Frog frog={frog} size={size}/> }
    <Outlines sizes={sizes}/>
    <Arrows perches={perches}/>
    for frog, size in show.drawn_sizes key frog { <Label frog={frog} size={size}/> }
  </svg>
}

// Marks overlaps, the size that a stray should have been, a selected frog's choices, and a hint.
view Outlines(sizes: [FrogSize]) {
  pond = game.puzzle.pond

  <g class="outlines">
    for (a, b) in pond.overlapping_pairs(sizes) key (a, b) {
      <path class="overlap" d={outline_of_overlap(pond.body(a, sizes[a]), pond.body(b, sizes[b]))}/>
    }
    if show.verdict is some(:strayed(frog, marked, _)) {
      <path class="marked" d={outline_of(pond.body(frog, marked))}/>
    }
    if hand.tool == :sizes and hand.selected is some(frog) {
      for size in game.sheet.choices(frog) if size > sizes[frog] {
        <path class="ring" d={outline_of(pond.body(frog, size))}/>
      }
    }
    if hinting.hint is some(:cross_out(step)) {
      <path class="hinted" d={outline_of(pond.body(step.frog, step.size))}/>
    }
    if hinting.hint is some(:reopen(frog)) {
      <path class="hinted" d={outline_of(pond.body(frog, sizes[frog]))}/>
    }
  </g>
}

view Frog(frog: Size, size: FrogSize?) {
  seat = game.puzzle.pond.seats[frog]
  floating_count = floating_sizes(frog).size

  <g
    id="frog-{frog}"
    class="frog"
    class.waiting={size is none}
    class.strayed={show.has_strayed(frog)}
    style.--turn="{game.sheet.order.turn_of(frog)}"
    transform="translate({middle(seat.column)} {middle(seat.row)})"
    role="button"
    tabindex="0"
    aria-label="{name_of(frog)}, size {belly_for(size)}, row {seat.row + 1}, column {seat.column + 1}"
    aria-pressed={hand.selected == frog}
    on.pointerdown={hand.press(frog, event)}
    on.click={hand.tap(frog)}
    on.keydown.enter={hand.tap(frog)}
    on.keydown.space.prevent={hand.tap(frog)}
  >
    <path class="lily-pad" d="M0 0L-21 9A23 23 0 1 1 -14 18Z"/>
    <g class="figure">
      <FrogArt frog={frog} size={size else 1} is_given={game.sheet.is_given(frog)}/>
    </g>
    if floating_count > 0 { <Float count={floating_count}/> }
  </g>
}

// What's behind a frog's floating sizes, with a little room at each end.
view Float(count: Int) {
  width = floating_spacing * count + 8

  <rect
    class="float"
    x={-width / 2}
    y={floating_y - floating_radius}
    width={width}
    height={2.0 * floating_radius}
    rx={floating_radius}
  />
}

// A frog's size, its letter and its floating sizes. They're drawn last, so that no arrow
// can hide them.
view Label(frog: Size, size: FrogSize?) {
  seat = game.puzzle.pond.seats[frog]
  floating = floating_sizes(frog)
  letter = letter_place(size else 1)

  <g
    id="frog-{frog}-label"
    class="label"
    class.waiting={size is none}
    style.--turn="{game.sheet.order.turn_of(frog)}"
    transform="translate({middle(seat.column)} {middle(seat.row)})"
    aria-hidden="true"
  >
    <g class="figure">
      <BellyText
        frog={frog}
        size={size else 1}
        text={belly_for(size)}
        is_given={game.sheet.is_given(frog)}
      />
    </g>
    <g
      class="tag"
      style.translate="{letter.x}px {letter.y}px"
      style.scale="{letter_scale(size else 1)}"
    >
      <circle r={letter_radius}/>
      <text y="3.6">{initial_of(frog)}</text>
    </g>
    if not floating.is_empty() {
      <text class="options" y={floating_baseline}>
        {floating.map(option => "{option}").join("·")}
      </text>
    }
  </g>
}

fn belly_for(size: FrogSize?) -> Text { size.map(known => "{known}") else "?" }

// Once some of a waiting frog's sizes are crossed out, the rest float above it.
fn floating_sizes(frog: Size) -> List<FrogSize> {
  options = game.sheet.marks[frog].options()
  is_shown = show.drawn_sizes[frog] is none and 1 < options.size < game.sheet.choices(frog).size
  if is_shown { options } else { [] }
}
