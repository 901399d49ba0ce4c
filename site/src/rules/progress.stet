// What the browser keeps: the work on each pond, and which ponds have been solved.
import json
import ./level { Level, LoadedLevel }
import ./saved_formats { OlderProgress, SavedWork, last_played_key, tick, tick_key, work_key }
import ./verdict { judge }
import ./worksheet { Worksheet }

// Only this file can write the fields, so its claims cover every way for a pond to become solved.
pub type Progress {
  older: OlderProgress,
  // The text under each key, when this tab last looked.
  stored: Map<Text, Text>,
  // What this tab has changed since. Nothing else is ever written.
  pub readonly unsaved: Map<Text, Text> = Map(),
}

pub fn Progress.new(take older: OlderProgress, take stored: Map<Text, Text>) -> Progress {
  claim result.unsaved.is_empty()
  claim if older == OlderProgress {} and stored.is_empty() {
    every level: Level {
      not result.is_solved(level) and result.work_on(level) is none
    }
  }

  Progress { older, stored }
}

fn Progress.text_at(self, key: Str) -> Text? {
  if @unsaved.has(key) { @unsaved.get(key) } else { @stored.get(key) }
}

pub fn Progress.is_solved(self, level: Level) -> Bool {
  @text_at(tick_key(level)) == tick or @older.solved.has(level.id())
}

pub fn Progress.work_on(self, level: Level) -> SavedWork? {
  text = @text_at(work_key(level)) else return @older.work.get(level.id())
  json.try_decode<SavedWork>(text)
}

pub fn Progress.last_played(self) -> Text { @text_at(last_played_key) else @older.last_played }

// Takes in what the browser holds now. A change that couldn't be saved is kept for another try,
// unless another tab has written that key since.
pub fn Progress.catch_up(edit self, take older: OlderProgress, take stored: Map<Text, Text>) {
  // Whatever other windows have written under other keys, a pond keeps its work and its tick.
  claim every level: Level {
    if older == old @older and stored.get(work_key(level)) == (old @stored).get(work_key(level)) {
      @work_on(level) == (old self).work_on(level)
    }
  }

  claim every level: Level {
    if older == old @older and stored.get(tick_key(level)) == (old @stored).get(tick_key(level)) {
      @is_solved(level) == (old self).is_solved(level)
    }
  }

  // Nothing is written twice, or over a save that this tab hasn't shown.
  claim every key, text in @unsaved {
    (old @unsaved).get(key) == text
      and (old @stored).get(key) == stored.get(key)
      and stored.get(key) != text
  }

  before = replace(edit @stored, copy stored)
  @unsaved.retain((key, text) => stored.get(key) == before.get(key) and stored.get(key) != text)
  @older = older
}

// `shown` is the work that the player was looking at, which another tab may have changed since.
pub fn Progress.save_work(edit self, level: Level, shown: SavedWork?, latest: SavedWork) {
  claim every other: Level { @is_solved(other) == (old self).is_solved(other) }
  claim if (old self).work_on(level) == shown { @work_on(level) == latest }

  // No work is ever lost but what the player was looking at.
  claim every other: Level {
    @work_on(other) == (old self).work_on(other)
      or (other == level and (old self).work_on(other) == shown)
  }

  // That holds for saves that this tab hasn't heard of too, since it doesn't write their keys.
  claim every key, text in @unsaved {
    (old @unsaved).get(key) == text or key == work_key(level) or key == last_played_key
  }

  if @work_on(level) == shown { @unsaved[work_key(level)] = json.encode(latest) }
  @unsaved[last_played_key] = level.id()
}

pub fn Progress.record_if_solved(edit self, loaded: LoadedLevel, sheet: Worksheet) {
  // A pond becomes solved just when a worksheet for that very pond gets a verdict of solved.
  claim every level: Level {
    @is_solved(level)
      == ((old self).is_solved(level)
        or (level == loaded.level and sheet.puzzle == level.puzzle() and judge(sheet) == :solved))
  }

  claim every level: Level { @work_on(level) == (old self).work_on(level) }
  claim @last_played() == (old self).last_played()
  claim every key, text in @unsaved {
    (old @unsaved).get(key) == text or key == tick_key(loaded.level)
  }

  is_won = sheet.puzzle == loaded.puzzle and judge(sheet) == :solved
  if is_won and not @is_solved(loaded.level) { @unsaved[tick_key(loaded.level)] = tick }
}
