// What the browser keeps: the work on each pond, and which ponds have been solved.
import json { Json }
import ./level { Level, LoadedLevel }
import ./verdict { judge }
import ./worksheet { SavedWork, Worksheet }

// Levels are saved by their ids. Only this file can write the fields, so its claims cover every way
// for a pond to become solved.
pub type Progress {
  work: Map<Text, SavedWork> = Map(),
  solved: List<Text> = [],
  pub readonly last_played: Text = "",
}

pub Progress is Json { is_saved = true }

pub fn Progress.new() -> Progress {
  claim every level: Level {
    not result.is_solved(level) and result.work_on(level) is none
  }

  Progress {}
}

pub fn Progress.from_text(text: Str) -> Progress? {
  json.try_decode<Progress>(text) else salvage(text)
}

// Leaves out only what can't be read, such as one pond's work or one entry in the solved list.
// Returns none unless the text is a JSON object.
fn salvage(text: Str) -> Progress? {
  // Otherwise a repeated name or deep nesting in one entry would fail the whole text.
  options = json.Options { allow_duplicates: true, keep_deeper_raw: true }
  saved = json.parse_with(text, options) catch _ { return none }
  if saved.root().as_object() is none { return none }

  var progress = Progress { last_played: saved.at("last_played").as_text() else "" }
  for entry in saved.at("work").as_object() else json.no_members {
    work = entry.value.decode<SavedWork>() catch _ { continue }
    progress.work[entry.name] = work
  }

  for entry in saved.at("solved").as_list() else json.no_items {
    if entry.as_text() is some(id) { progress.solved.push(id) }
  }

  progress
}

pub fn Progress.is_solved(self, level: Level) -> Bool { @solved.has(level.id()) }

pub fn Progress.work_on(self, level: Level) -> SavedWork? { @work.get(level.id()) }

// `shown` is the work that the player was looking at, which another tab may have changed since.
pub fn Progress.save_work(edit self, level: Level, shown: SavedWork?, latest: SavedWork) {
  claim @solved == old @solved
  claim if (old self).work_on(level) == shown { @work_on(level) == latest }

  // No work is ever lost but what the player was looking at.
  claim every other: Level {
    @work_on(other) == (old self).work_on(other)
      or (other == level and (old self).work_on(other) == shown)
  }

  if @work_on(level) == shown { @work[level.id()] = latest }
  @last_played = level.id()
}

pub fn Progress.record_if_solved(edit self, loaded: LoadedLevel, sheet: Worksheet) {
  // A pond becomes solved just when a worksheet for that very pond gets a verdict of solved.
  claim every level: Level {
    @is_solved(level)
      == ((old self).is_solved(level)
        or (level == loaded.level and sheet.puzzle == level.puzzle() and judge(sheet) == :solved))
  }

  claim identical(self, Progress { ..old self, solved: @solved })

  is_won = sheet.puzzle == loaded.puzzle and judge(sheet) == :solved
  if is_won and not @is_solved(loaded.level) { @solved.push(loaded.level.id()) }
}
