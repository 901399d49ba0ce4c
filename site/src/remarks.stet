// What the ox has to say.
import ./cast { line_name, name_of, names_of }
import ./rules/arrows { circled }
import ./rules/verdict { Verdict }
import ./rules/water { open_water }
import ./rules/worksheet { Worksheet }

pub type Mood = calm | doubtful | impressed
pub data Remark { mood: Mood = :calm, words: Text }

fn doubt(words: Str) -> Remark { Remark { mood: :doubtful, words } }

// The ox is always just one size bigger.
pub fn on_winning(sheet: Worksheet) -> Remark {
  largest = sheet.puzzle.sizes.max() else 1
  giants = sheet.puzzle.pond.frogs().filter(frog => sheet.puzzle.sizes[frog] == largest)
  Remark {
    mood: :impressed,
    words: "Solved! {names_of(giants)} got to {largest} wide. Most impressive. I happen to be {largest + 2}.",
  }
}

pub fn on_losing(sheet: Worksheet, verdict: Verdict) -> Remark? {
  match verdict {
    :strayed(frog, marked, puffed) if puffed > marked => doubt(
      "{name_of(frog)} swelled to {puffed}, and not {marked}, since nothing was in the way yet. Someone else has to go first, or a size is wrong."
    )
    :strayed(frog, marked, puffed) => doubt(
      "{name_of(frog)} only got to {puffed}, and not {marked}. An earlier frog was in the way."
    )
    :misses_a_total => on_totals(sheet)
    :not_as_seen(sighting) =>
      doubt("That's not what I saw. {name_of(sighting.from)} went before {name_of(sighting.to)}.")
    :unfinished | :solved => none
  }
}

pub fn on_crossing_out(count: Int) -> Remark {
  if count == 0 { return Remark { words: "There's nothing to cross out." } }
  Remark { words: "I crossed out {count.with_noun("size", "sizes")}." }
}

// The most pressing thing about the work so far. It goes by what's drawn, and not by the solution.
pub fn on_work(sheet: Worksheet) -> Remark? {
  on_circles(sheet) else on_overlaps(sheet) else on_totals(sheet) else on_finishing(sheet)
}

fn on_circles(sheet: Worksheet) -> Remark? {
  arrows = circled(sheet.arrows_and_sightings())
  if arrows.is_empty() { return none }
  frogs = sheet.puzzle.pond.frogs().filter(frog => arrows.any(arrow => arrow.from == frog))
  doubt(
    "Your arrows go round in a circle! {names_of(frogs)} would wait for each other forever. Erase a red one."
  )
}

fn on_overlaps(sheet: Worksheet) -> Remark? {
  (first, second) = try sheet.puzzle.pond.overlapping_pairs(sheet.sizes()).first()
  doubt("{names_of([first, second])} overlap. One of them has to be smaller.")
}

fn on_totals(sheet: Worksheet) -> Remark? {
  for total in sheet.puzzle.clues.totals {
    water = open_water(sheet.puzzle.pond, sheet.sizes(), total.line)
    if total.is_missed(water, sheet.is_complete()) {
      return doubt(
        "The open water in {line_name(total.line)} should come to {total.water}, and these sizes leave {water}."
      )
    }
  }

  none
}

fn on_finishing(sheet: Worksheet) -> Remark? {
  if not sheet.is_complete() { return none }
  Remark {
    words: "Every frog has a size. Now, who went first? A frog that another one stopped has to come after it in the line-up.",
  }
}
