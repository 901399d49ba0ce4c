// Rules out sizes one at a time, for reasons that a player could see. It never guesses.
import ./arrows { Arrow, followers, obeys_all }
import ./clues { Clues }
import ./order { Order }
import ./pond { Pond }
import ./puffing { was_stopped }
import ./reasons { Options, Reason, Step, allows, could_touch, must_follow }
import ./square { FrogSize }
import ./water { Line, each_frog_takes_its_span, open_cells, open_water }

part deduction_proofs

// The kinds of reason, from the easiest to see to the hardest.
pub type Skill = overlaps | causes | stops | sightings | circles | totals

// Some sizes, and an order that might lead to them.
pub data Answer { sizes: List<FrogSize>, order: Order }

// What's true of any answer that comes from puffing and meets the clues.
pub spec fn is_possible(pond: Pond, clues: Clues, answer: Answer) -> Bool {
  pond.holds(answer.sizes)
    and clues.describe(pond, answer.sizes)
    and answer.order.frogs.size == answer.sizes.size
    and obeys_all(answer.order, clues.sightings)
    and every turn in 0..answer.sizes.size { was_stopped(pond, answer.order, answer.sizes, turn) }
}

pub spec fn is_ascending(sizes: [FrogSize]) -> Bool {
  every at, size in sizes {
    every earlier in 0..at { sizes[earlier] < size }
  }
}

// A frog's given size, or else every size that it has room for.
pub fn first_options(pond: Pond, clues: Clues, frog: Size) -> List<FrogSize> {
  require frog < pond.frog_count()
  claim every answer: Answer {
    if is_possible(pond, clues, answer) { result.has(answer.sizes[frog]) }
  }

  claim is_ascending(result)
  claim every size: FrogSize {
    result.has(size)
      == if clues.given_size(frog) is some(given) {
        size == given
      } else {
        pond.has_room(frog, size)
      }
  }

  if clues.given_size(frog) is some(size) { return [size] }
  var sizes = List<FrogSize>()
  for size in 1..=pond.room(frog) by 2 {
    invariant every other: FrogSize { sizes.has(other) == (other < size) }

    sizes.push(size)
  }

  sizes
}

// Rules out all that it can.
pub fn deduce(pond: Pond, clues: Clues, skills: [Skill]) -> Options {
  claim result.size == pond.frog_count()
  claim every answer: Answer {
    if is_possible(pond, clues, answer) { allows(result, answer.sizes) }
  }

  options = List.filled_by(pond.frog_count(), frog => first_options(pond, clues, frog))
  narrowed(pond, clues, options, skills)
}

// Goes on from these options, and rules out all that it can.
pub fn narrowed(pond: Pond, clues: Clues, start: Options, skills: [Skill]) -> Options {
  require start.size == pond.frog_count()
  claim result.size == start.size
  claim every answer: Answer {
    if is_possible(pond, clues, answer) and allows(start, answer.sizes) {
      allows(result, answer.sizes)
    }
  }

  var options = copy start
  loop {
    // No step loses an answer, so an answer that's left alone at the end is the only one.
    invariant every answer: Answer {
      if is_possible(pond, clues, answer) and allows(start, answer.sizes) {
        allows(options, answer.sizes)
      }
    }

    step = next_step(pond, clues, options, skills) else return options
    options[step.frog].retain(size => size != step.size)
  }
}

// The easiest size to rule out, among the frogs that have more than one left.
pub fn next_step(pond: Pond, clues: Clues, options: Options, skills: [Skill]) -> Step? {
  require options.size == pond.frog_count()
  claim if result is some(step) {
    step.frog < options.size
      and options[step.frog].has(step.size)
      and options[step.frog].size > 1
      and is_impossible(pond, clues, options, step.frog, step.size)
      and step.is_truthful(pond, clues, options)
  }

  for skill in skills {
    for frog, sizes in options {
      if sizes.size < 2 { continue }
      for size in sizes {
        reason = objection(pond, clues, options, frog, size, skill) else continue
        return Step { frog, size, reason }
      }
    }
  }

  none
}

pub spec fn is_impossible(
  pond: Pond,
  clues: Clues,
  options: Options,
  frog: Size,
  size: FrogSize,
) -> Bool {
  every answer: Answer {
    if is_possible(pond, clues, answer) and allows(options, answer.sizes) {
      answer.sizes.get(frog) != size
    }
  }
}

fn objection(
  pond: Pond,
  clues: Clues,
  options: Options,
  frog: Size,
  size: FrogSize,
  skill: Skill,
) -> Reason? {
  require options.size == pond.frog_count() and frog < options.size
  claim if result is not none { is_impossible(pond, clues, options, frog, size) }
  claim if result is some(reason) {
    Step { frog, size, reason }.is_truthful(pond, clues, options)
  }

  proof reasons_are_sound(pond, clues, options, frog)
  match skill {
    :overlaps => :overlap(try frog_in_the_way(pond, options, frog, size))
    :causes => :strands(try stranded_frog(pond, options, frog, size))
    :stops => if size < pond.room(frog) and stoppers(pond, options, frog, size).is_empty() {
      :nothing_stops_it
    } else {
      none
    }
    :sightings => {
      if clues.sightings.is_empty() or size >= pond.room(frog) { return none }
      others = stoppers(pond, options, frog, size)
      if others.is_empty() or not are_seen_after(clues.sightings, frog, others) { return none }
      :too_late(others, chains_to(clues.sightings, frog, others))
    }
    :totals => {
      for total in clues.totals {
        amounts = possible_water(pond, options, frog, size, total.line)
        if not amounts.has(total.water) { return :water(total, amounts) }
      }

      none
    }
    :circles => {
      if not is_circular(pond, options, frog, size) { return none }
      others = stoppers(pond, options, frog, size)
      if others.is_empty() { none } else { :circle(others) }
    }
  }
}

// A frog that this one would overlap, however small that one turns out to be.
fn frog_in_the_way(pond: Pond, options: Options, frog: Size, size: FrogSize) -> Size? {
  require options.size == pond.frog_count() and frog < options.size
  claim if result is some(other) {
    other != frog
      and other < options.size
      and every other_size in options[other] { size + other_size > pond.shared_room(frog, other) }
  }

  for other, sizes in options {
    room_left = pond.shared_room(frog, other) - size
    if other != frog and sizes.all(other_size => other_size > room_left) { return other }
  }

  none
}

// A frog of known size that only this one could have stopped, and that it wouldn't touch.
fn stranded_frog(pond: Pond, options: Options, frog: Size, size: FrogSize) -> Size? {
  require options.size == pond.frog_count() and frog < options.size
  claim if result is some(other) {
    other != frog
      and other < options.size
      and options[other].size == 1
      and size + options[other][0] != pond.shared_room(other, frog)
      and depends_on(pond, options, other, options[other][0], frog)
  }

  for other, sizes in options {
    if other == frog or sizes.size != 1 { continue }
    is_apart = size + sizes[0] != pond.shared_room(other, frog)
    if is_apart and depends_on(pond, options, other, sizes[0], frog) { return other }
  }

  none
}

// Whether nothing but `stopper` could have stopped this frog at this size.
fn depends_on(pond: Pond, options: Options, frog: Size, size: Int, stopper: Size) -> Bool {
  require options.size == pond.frog_count() and frog < options.size

  size < pond.room(frog) and stoppers(pond, options, frog, size).all(other => other == stopper)
}

// The frogs that might touch this one, and so might have stopped it at this size.
fn stoppers(pond: Pond, options: Options, frog: Size, size: Int) -> List<Size> {
  require options.size == pond.frog_count() and frog < options.size
  claim every other in result { could_touch(pond, options, frog, size, other) }
  claim every other, sizes in options {
    every other_size in sizes {
      if other != frog and size + other_size == pond.shared_room(frog, other) { result.has(other) }
    }
  }

  var found = List<Size>()
  for other, sizes in options {
    shared = pond.shared_room(frog, other)
    if other != frog and sizes.any(other_size => shared - other_size == size) { found.push(other) }
  }

  found
}

// Whether this frog needs another to stop it, and each one that might has only this frog to stop
// it in turn. Each would then have to puff before the other.
fn is_circular(pond: Pond, options: Options, frog: Size, size: FrogSize) -> Bool {
  require options.size == pond.frog_count() and frog < options.size

  size < pond.room(frog) and stoppers(pond, options, frog, size).all(other => {
    depends_on(pond, options, other, pond.shared_room(frog, other) - size, frog)
  })
}

// Whether a sighting, or a chain of them, leads from this frog to each of the others.
fn are_seen_after(sightings: [Arrow], frog: Size, others: [Size]) -> Bool {
  claim if result {
    every other in others { must_follow(sightings, frog, other) }
  }

  later = followers(sightings, frog)
  others.all(other => later.has(other))
}

// Just the sightings that it takes to lead from this frog to the others, with each chain in order.
fn chains_to(sightings: [Arrow], frog: Size, others: [Size]) -> List<Arrow> {
  proved require are_seen_after(sightings, frog, others)
  claim every sighting in result { sightings.has(sighting) }
  claim every other in others { must_follow(result, frog, other) }

  // Where there are two ways to a frog, this keeps the one that goes through the others.
  var kept: List<Arrow> = sightings
  for sighting in sightings.sorted_by(sighting => others.has(sighting.to)) {
    fewer = kept.filter(other => other != sighting)
    if are_seen_after(fewer, frog, others) { kept = fewer }
  }

  later = followers(kept, frog)
  kept.sorted_by(sighting => later.find(sighting.to) else panic("a sighting leads nowhere"))
}

// The amounts of open water that the line might have, if this frog had this size.
fn possible_water(
  pond: Pond,
  options: Options,
  frog: Size,
  size: FrogSize,
  line: Line,
) -> List<Int> {
  require options.size == pond.frog_count()
  claim every sizes: List<FrogSize> {
    if pond.holds(sizes) and allows(options, sizes) and sizes.get(frog) == size {
      result.has(open_cells(pond, sizes, line, pond.side))
    }
  }

  var amounts: List<Int> = [open_water(pond, [], line)]
  for other, other_sizes in options {
    invariant every sizes: List<FrogSize> {
      if pond.holds(sizes) and allows(options, sizes) and sizes.get(frog) == size {
        amounts.has(open_cells(pond, sizes[..other], line, pond.side))
      }
    }

    spans = other_sizes.map(
      other_size => line.span(pond.body(other, if other == frog { size } else { other_size }))
    )
    amounts = remainders(amounts, spans)
    prove every sizes: List<FrogSize> {
      if pond.holds(sizes) and allows(options, sizes) and sizes.get(frog) == size {
        amounts.has(open_cells(pond, sizes[..other + 1], line, pond.side))
      }
    } by {
      each_frog_takes_its_span(pond, sizes, line, other, pond.side)
    }
  }

  amounts
}

// What might be left, when one of the spans is taken from one of the amounts.
fn remainders(amounts: [Int], spans: [Int]) -> List<Int> {
  claim every amount in amounts {
    every span in spans {
      if span <= amount { result.has(amount - span) }
    }
  }

  var left = List<Int>()
  for amount in amounts {
    for span in spans {
      if span <= amount and not left.has(amount - span) { left.push(amount - span) }
    }
  }

  left
}
