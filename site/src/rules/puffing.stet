// The one rule of the pond: in its turn, each frog swells to the largest square that fits.
import ./order { Order }
import ./pond { Pond }
import ./square { FrogSize }

// The size that `frog` swells to, while the other frogs have their `sizes`.
fn swell(pond: Pond, sizes: [FrogSize], frog: Size) -> FrogSize {
  proved require pond.holds(sizes) and frog < sizes.size
  claim every size: FrogSize { pond.fits(sizes, frog, size) == (size <= result) }

  // Only a frog that has puffed can hold it short of its room.
  claim result == pond.room(frog) or any other, other_size in sizes {
    other != frog and other_size > 1 and result + other_size == pond.shared_room(frog, other)
  }

  var largest = pond.room(frog)
  for other, other_size in sizes {
    if other != frog {
      largest = min(largest, pond.shared_room(frog, other) - other_size)
    }
  }

  largest
}

// Each frog's size, once they've all puffed in this order. One that's waiting fills its own cell.
pub fn puff(pond: Pond, order: Order) -> List<FrogSize> {
  require order.frogs.size == pond.frog_count()
  claim pond.holds(result)

  // Every frog would overlap something if it grew once more.
  claim every frog, size in result { not pond.fits(result, frog, size + 2) }

  // What stopped it was already there in its turn.
  claim every turn in 0..result.size { was_stopped(pond, order, result, turn) }

  var sizes = List<FrogSize>.filled(pond.frog_count(), 1)
  for turn, frog in order.frogs {
    // Nothing overlaps at any point in the puffing.
    invariant pond.holds(sizes)
    invariant every later in turn..sizes.size { sizes[order.frogs[later]] == 1 }
    invariant every earlier in 0..turn { was_stopped(pond, order, sizes, earlier) }

    sizes[frog] = swell(pond, sizes, frog)
    prove was_stopped(pond, order, sizes, turn)
  }

  sizes
}

// The frog that had this turn fills all its room, or else touches one that went before it.
pub spec fn was_stopped(pond: Pond, order: Order, sizes: [FrogSize], turn: Size) -> Bool {
  frog = order.frogs[turn]
  sizes[frog] == pond.room(frog) or any earlier in 0..turn {
    sizes[frog] + sizes[order.frogs[earlier]] == pond.shared_room(frog, order.frogs[earlier])
  }
}
