// What the player is told: some final sizes, a few totals of open water, and what the ox saw.
import ./arrows { Arrow }
import ./pond { Pond }
import ./square { FrogSize }
import ./water { Line, open_cells, open_water }

pub data Given { frog: Size, size: FrogSize }
pub data Total { line: Line, water: Int }

// A sighting says that one frog puffed before another, though not necessarily just before.
pub data Clues { givens: List<Given> = [], totals: List<Total> = [], sightings: List<Arrow> = [] }

// Until the sizes are final, too much water is no mistake, since a frog may yet cover it.
pub fn Total.is_missed(self, water: Int, is_final: Bool) -> Bool {
  water < @water or (is_final and water > @water)
}

pub fn Clues.given_size(self, frog: Size) -> FrogSize? {
  @givens.first_where(given => given.frog == frog)?.size
}

pub fn Clues.without(self, sighting: Arrow) -> Clues {
  claim result.givens == @givens and result.totals == @totals
  claim every other: Arrow {
    result.sightings.has(other) == (@sightings.has(other) and other != sighting)
  }

  Clues { ..self, sightings: @sightings.filter(other => other != sighting) }
}

// The sizes meet the givens and the totals. Sightings are about the order, and not the sizes.
pub spec fn Clues.describe(self, pond: Pond, sizes: [FrogSize]) -> Bool {
  sizes.size == pond.frog_count()
    and (every given in @givens { sizes.get(given.frog) == given.size })
    and every total in @totals {
      open_cells(pond, sizes, total.line, pond.side) == total.water
    }
}

pub fn Clues.are_met(self, pond: Pond, sizes: [FrogSize]) -> Bool {
  require sizes.size == pond.frog_count()
  claim result == @describe(pond, sizes)

  @givens.all(given => sizes.get(given.frog) == given.size)
    and @totals.all(total => open_water(pond, sizes, total.line) == total.water)
}
