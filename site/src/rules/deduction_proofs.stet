part of deduction

// In any possible answer, a frog that falls short of its room has a stopper, and isn't in a circle.
proof fn reasons_are_sound(pond: Pond, clues: Clues, options: Options, frog: Size) {
  require options.size == pond.frog_count() and frog < options.size
  claim every answer: Answer {
    if is_possible(pond, clues, answer) and allows(options, answer.sizes) {
      not is_circular(pond, options, frog, answer.sizes[frog])
    }
  } by {
    is_never_circular(pond, clues, options, frog, answer)
  }
}

// Whoever stopped this frog went before it, so that one can't have been stopped by this frog.
proof fn is_never_circular(pond: Pond, clues: Clues, options: Options, frog: Size, answer: Answer) {
  require is_possible(pond, clues, answer) and allows(options, answer.sizes) and frog < options.size
  claim not is_circular(pond, options, frog, answer.sizes[frog])

  Answer { sizes, order } = answer
  turn = order.frogs.find(frog) else return
  prove was_stopped(pond, order, sizes, turn)
  earlier = order.frogs[..turn].find_where(
    other => sizes[frog] + sizes[other] == pond.shared_room(frog, other)
  ) else return
  prove was_stopped(pond, order, sizes, earlier)
  stopper = order.frogs[earlier]
  prove stoppers(pond, options, frog, sizes[frog]).has(stopper)
  prove sizes[stopper] == pond.shared_room(frog, stopper) - sizes[frog]
  if sizes[stopper] == pond.room(stopper) { return }
  earliest = order.frogs[..earlier].find_where(
    other => sizes[stopper] + sizes[other] == pond.shared_room(stopper, other)
  ) else return
  prove order.frogs[earliest] != frog
  prove stoppers(pond, options, stopper, sizes[stopper]).has(order.frogs[earliest])
}
