// Every pond that can be played has a short name, which is used in addresses and in what's saved.
import ./difficulty { Difficulty }
import ./lessons { lessons }
import ./puzzle { Puzzle }
import ./sketch { read_sketch }
import ./wild { wild_puzzle }

pub const seed_count = 100_000

pub type LessonNumber = Int where 1 <= it <= lessons.size
pub type Seed = Int where 0 <= it < seed_count
pub type Level = lesson(number: LessonNumber) | wild(difficulty: Difficulty, seed: Seed)

// Such as "4" or "tricky-815".
pub fn Level.id(self) -> Text {
  match self {
    :lesson(number) => "{number}"
    :wild(difficulty, seed) => "{difficulty.name}-{seed}"
  }
}

pub fn Level.from_id(id: Str) -> Level? {
  (first, rest) = id.cut('-')
  seed = rest else return :lesson(try LessonNumber.of(try first.to_int()))
  :wild(try Difficulty.from_name(first), try Seed.of(try seed.to_int()))
}

// No pond can get another's address, saved work or tick.
pub proof fn ids_are_distinct(a: Level, b: Level) {
  claim (a.id() == b.id()) == (a == b)
  claim Level.from_id(a.id()) == a
}

pub fn Level.title(self) -> Text {
  match self {
    :lesson(number) => "{number}. {lessons[number - 1].title}"
    :wild(difficulty, seed) => "{difficulty.label} pond {seed}"
  }
}

pub fn Level.advice(self) -> Text {
  match self {
    :lesson(number) => lessons[number - 1].advice
    :wild(_, _) => "A wild pond. It has one solution, and you'll never need to guess."
  }
}

pub fn Level.puzzle(self) -> Puzzle {
  match self {
    :lesson(number) => {
      lesson = lessons[number - 1]
      read_sketch(lesson.sketch, sightings: lesson.sightings) else panic("a lesson has no solution")
    }
    :wild(difficulty, seed) => wild_puzzle(difficulty, seed)
  }
}

// A level together with its own puzzle, which is too slow to make each time that it's needed.
pub type LoadedLevel { pub readonly level: Level, pub readonly puzzle: Puzzle }
  claim @puzzle == @level.puzzle()

pub fn LoadedLevel.new(level: Level) -> LoadedLevel {
  claim result.level == level

  LoadedLevel { level, puzzle: level.puzzle() }
}
