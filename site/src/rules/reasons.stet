// The reasons for ruling out a size, and what it takes for each to be true. That's written in a
// player's terms, and shares no code with the search for them in deduction.stet.
import ./arrows { Arrow, obeys_all }
import ./clues { Clues, Total }
import ./order { Order }
import ./pond { Pond }
import ./square { FrogSize }
import ./water { open_cells }

// For each frog, the sizes that it might still be.
pub type Options = List<List<FrogSize>>

pub spec fn allows(options: Options, sizes: [FrogSize]) -> Bool {
  options.size == sizes.size and every frog, size in sizes { options[frog].has(size) }
}

pub type Reason =
  | overlap(other: Size)
  | nothing_stops_it
  | strands(other: Size)
  | water(total: Total, amounts: List<Int>)
  | circle(others: List<Size>)
  | too_late(others: List<Size>, sightings: List<Arrow>)

// The frog can't be this size, for this reason.
pub data Step { frog: Size, size: FrogSize, reason: Reason }

// Each arm is headed by what the ox says, when it explains why Ada can't be some size.
pub spec fn Step.is_truthful(self, pond: Pond, clues: Clues, options: Options) -> Bool {
  Step { frog, size, reason } = self
  match reason {
    // "That would overlap Bo."
    :overlap(other) => other != frog
      and other < options.size
      and every other_size in options[other] {
        pond.body(frog, size).overlaps(pond.body(other, other_size))
      }

    // "Nothing could be touching Ada at that size."
    :nothing_stops_it => has_only_these_to_stop_it(pond, options, frog, size, [])

    // "Only Ada could have stopped Bo, so they have to touch."
    :strands(other) => other != frog
      and other < options.size
      and options[other].size == 1
      and has_only_these_to_stop_it(pond, options, other, options[other][0], [frog])
      and size + options[other][0] != pond.shared_room(frog, other)

    // "The open water in row 3 would come to 1, 3 or 7, and never 4."
    :water(total, amounts) => clues.totals.has(total)
      and not amounts.has(total.water)
      and every sizes: List<FrogSize> {
        if pond.holds(sizes) and allows(options, sizes) and sizes.get(frog) == size {
          amounts.has(open_cells(pond, sizes, total.line, pond.side))
        }
      }

    // "Only Bo or Cy could stop Ada there, but would need Ada to go first."
    :circle(others) => not others.is_empty()
      and has_only_these_to_stop_it(pond, options, frog, size, others)
      and every other in others {
        could_touch(pond, options, frog, size, other)
          and has_only_these_to_stop_it(
            pond,
            options,
            other,
            pond.shared_room(frog, other) - size,
            [frog],
          )
      }

    // "Only Bo or Cy could stop Ada there, but I saw Ada before Bo and Bo before Cy." The sightings
    // that it names are enough by themselves.
    :too_late(others, sightings) => not others.is_empty()
      and has_only_these_to_stop_it(pond, options, frog, size, others)
      and (every sighting in sightings { clues.sightings.has(sighting) })
      and every other in others {
        could_touch(pond, options, frog, size, other) and must_follow(sightings, frog, other)
      }
  }
}

pub spec fn must_follow(sightings: [Arrow], frog: Size, other: Size) -> Bool {
  every order: Order {
    if obeys_all(order, sightings) { order.turn_of(frog) <= order.turn_of(other) }
  }
}

// At this size the frog touches no bank, rock or seat, and no other frogs could touch it.
pub spec fn has_only_these_to_stop_it(
  pond: Pond,
  options: Options,
  frog: Size,
  size: Int,
  stoppers: [Size],
) -> Bool {
  size < pond.room(frog) and every other in 0..options.size {
    if could_touch(pond, options, frog, size, other) { stoppers.has(other) }
  }
}

pub spec fn could_touch(pond: Pond, options: Options, frog: Size, size: Int, other: Size) -> Bool {
  other != frog
    and other < options.size
    and any other_size in options[other] { size + other_size == pond.shared_room(frog, other) }
}
