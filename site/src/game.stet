// The pond that's open, and the player's work on it.
import router
import ./rules/level { Level }
import ./rules/worksheet { Worksheet }

pub live level: Level = Level.from_id(router.query("pond") else "") else :lesson(1)
pub live puzzle = @level.puzzle()
pub live sheet = Worksheet(@puzzle)
