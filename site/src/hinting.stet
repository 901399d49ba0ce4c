// The hint that's on show, and how it's put into words.
import ./cast { in_words, line_name, listed, name_of, names_of }
import ./game
import ./hand
import ./rules/hints { Hint, hint_for }
import ./rules/reasons { Step }
import ./show

var is_wanted = false

pub live hint: Hint? = if @is_wanted { hint_for(game.sheet) } else { none }

pub fn ask() {
  hand.let_go()
  show.stop()
  @is_wanted = true
}

pub fn accept() {
  if copy @hint is some(shown) { game.change(sheet => shown.apply(edit sheet)) }
}

pub fn put_away() { @is_wanted = false }

task put_away_at_a_change {
  restart on game.sheet

  put_away()
}

pub table offer(shown: Hint) -> Str? {
  :reopen(_)    => "Clear it"
  :cross_out(_) => "Cross it out"
  :draw(_)      => "Draw the arrow"
  :erase(_)     => "Erase it"
  :ready        => none
}

pub fn wording(shown: Hint) -> Text {
  match shown {
    :reopen(frog) => "I'd look again at {name_of(frog)}. You've ruled out the right size."
    :cross_out(step) => "{name_of(step.frog)} can't be {step.size}. {reason_for(step)}"
    :draw(arrow) => "The sizes are right. {name_of(arrow.to)} needs stopping, and {name_of(arrow.from)} could do it by going earlier."
    :erase(arrow) => "The sizes are right. Try doing without your arrow from {name_of(arrow.from)} to {name_of(arrow.to)}."
    :ready => "You don't need me. The sizes and the line-up are both right."
  }
}

fn reason_for(step: Step) -> Text {
  name = name_of(step.frog)
  match step.reason {
    :overlap(other) => "That would overlap {name_of(other)}."
    :nothing_stops_it => "Nothing could be touching {name} at that size."
    :strands(other) => "Only {name} could have stopped {name_of(other)}, so they have to touch."
    :circle(others) => "Only {names_of(others, conjunction: "or")} could stop {name} there, but would need {name} to go first. That's a circle."
    :too_late(others, sightings) => "Only {names_of(others, conjunction: "or")} could stop {name} there, but I saw {listed(sightings.map(in_words), "and")}."
    :water(total, amounts) =>
      "The open water in {line_name(total.line)} would come to {instead_of(total.water, amounts)}."
  }
}

fn instead_of(wanted: Int, amounts: [Int]) -> Text {
  if amounts.all(amount => amount < wanted) { return "less than {wanted}" }
  if amounts.all(amount => amount > wanted) { return "more than {wanted}" }
  "{listed(amounts.sorted().map(amount => "{amount}"), "or")}, and never {wanted}"
}

expect instead_of(4, [7, 1, 3]) == "1, 3 or 7, and never 4"
expect instead_of(4, [1, 3]) == "less than 4"
expect instead_of(4, [7, 5]) == "more than 4"
