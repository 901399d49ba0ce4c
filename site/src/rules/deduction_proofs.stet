part of deduction

// In any possible answer, no frog strands another, is stopped too late or is in a circle. A frog
// that nothing could stop would count as being in one, so this covers that reason too.
proof fn reasons_are_sound(pond: Pond, clues: Clues, options: Options, frog: Size) {
  require options.size == pond.frog_count() and frog < options.size
  claim every answer: Answer {
    if is_possible(pond, clues, answer) and allows(options, answer.sizes) {
      not is_circular(pond, options, frog, answer.sizes[frog])
        and not is_stopped_too_late(pond, clues, options, frog, answer.sizes[frog])
        and stranded_frog(pond, options, frog, answer.sizes[frog]) is none
    }
  } by {
    is_never_circular(pond, clues, options, frog, answer)
    is_stopped_in_time(pond, clues, options, frog, answer)
    strands_nobody(pond, clues, options, frog, answer)
  }
}

// Whoever stopped this frog went before it, so that one can't have been stopped by this frog.
proof fn is_never_circular(pond: Pond, clues: Clues, options: Options, frog: Size, answer: Answer) {
  require is_possible(pond, clues, answer) and allows(options, answer.sizes) and frog < options.size
  claim not is_circular(pond, options, frog, answer.sizes[frog])

  Answer { sizes, order } = answer
  prove order.frogs.has(frog)  // Every frog has a turn.
  turn = order.frogs.find(frog) else return
  prove was_stopped(pond, order, sizes, turn)
  earlier = order.frogs[..turn].find_where(
    other => sizes[frog] + sizes[other] == pond.shared_room(frog, other)
  ) else return
  prove was_stopped(pond, order, sizes, earlier)
  stopper = order.frogs[earlier]
  touching_frog_is_a_stopper(pond, options, sizes, frog, stopper)
  if sizes[stopper] == pond.room(stopper) { return }
  earliest = order.frogs[..earlier].find_where(
    other => sizes[stopper] + sizes[other] == pond.shared_room(stopper, other)
  ) else return
  prove order.frogs[earliest] != frog
  touching_frog_is_a_stopper(pond, options, sizes, stopper, order.frogs[earliest])
}

// Whoever stopped this frog went before it, so that one can't have been seen to go after it.
proof fn is_stopped_in_time(
  pond: Pond,
  clues: Clues,
  options: Options,
  frog: Size,
  answer: Answer,
) {
  require is_possible(pond, clues, answer) and allows(options, answer.sizes) and frog < options.size
  claim not is_stopped_too_late(pond, clues, options, frog, answer.sizes[frog])

  Answer { sizes, order } = answer
  prove order.frogs.has(frog)  // Every frog has a turn.
  turn = order.frogs.find(frog) else return
  prove was_stopped(pond, order, sizes, turn)
  earlier = order.frogs[..turn].find_where(
    other => sizes[frog] + sizes[other] == pond.shared_room(frog, other)
  ) else return
  stopper = order.frogs[earlier]
  touching_frog_is_a_stopper(pond, options, sizes, frog, stopper)
  prove order.turn_of(stopper) < order.turn_of(frog)  // So this order is the counterexample.
  prove not must_follow(clues.sightings, frog, stopper)
}

// Something stopped the other frog. If only this frog could have, then they touch.
proof fn strands_nobody(pond: Pond, clues: Clues, options: Options, frog: Size, answer: Answer) {
  require is_possible(pond, clues, answer) and allows(options, answer.sizes) and frog < options.size
  claim stranded_frog(pond, options, frog, answer.sizes[frog]) is none

  other = stranded_frog(pond, options, frog, answer.sizes[frog]) else return
  touches_its_only_stopper(pond, options, answer, other, frog)
}

proof fn touches_its_only_stopper(
  pond: Pond,
  options: Options,
  answer: Answer,
  frog: Size,
  stopper: Size,
) {
  require options.size == pond.frog_count() == answer.order.frogs.size and frog < options.size
  require allows(options, answer.sizes)
  require every turn in 0..options.size { was_stopped(pond, answer.order, answer.sizes, turn) }
  require depends_on(pond, options, frog, answer.sizes[frog], stopper)
  claim stopper < options.size
    and answer.sizes[frog] + answer.sizes[stopper] == pond.shared_room(frog, stopper)

  Answer { sizes, order } = answer
  prove order.frogs.has(frog)  // Every frog has a turn.
  turn = order.frogs.find(frog) else return
  prove was_stopped(pond, order, sizes, turn)
  earlier = order.frogs[..turn].find_where(
    other => sizes[frog] + sizes[other] == pond.shared_room(frog, other)
  ) else return
  touching_frog_is_a_stopper(pond, options, sizes, frog, order.frogs[earlier])
}

proof fn touching_frog_is_a_stopper(
  pond: Pond,
  options: Options,
  sizes: [FrogSize],
  frog: Size,
  other: Size,
) {
  require options.size == pond.frog_count() and frog < options.size and other < options.size
  require allows(options, sizes) and sizes[frog] + sizes[other] == pond.shared_room(frog, other)
  claim stoppers(pond, options, frog, sizes[frog]).has(other)
}

// This frog needs another to stop it, and the sightings put each one that might after it.
spec fn is_stopped_too_late(
  pond: Pond,
  clues: Clues,
  options: Options,
  frog: Size,
  size: FrogSize,
) -> Bool {
  size < pond.room(frog) and every other in stoppers(pond, options, frog, size) {
    must_follow(clues.sightings, frog, other)
  }
}
