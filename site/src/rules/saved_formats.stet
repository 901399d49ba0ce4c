// The formats of a player's progress in the browser's storage, where ID is a level's id.
//
//     frogs/work/ID       A pond's SavedWork, as JSON.
//     frogs/solved/ID     Its tick.
//     frogs/last-played   An id.
//     frogs               The older text: an OlderProgress, as JSON.
//
// A browser has no lock on its storage, so of two windows that write one key at the same moment,
// one loses. That's why each pond's work, and each tick, has a key of its own.
import json { Json }
import ./arrows { Arrow }
import ./level { Level }

pub const key_prefix = "frogs/"
pub const last_played_key = "frogs/last-played"
pub const older_key = "frogs"
pub const tick = "true"

pub fn work_key(level: Level) -> Text { "frogs/work/{level.id()}" }

pub fn tick_key(level: Level) -> Text { "frogs/solved/{level.id()}" }

pub proof fn no_key_is_shared(a: Level, b: Level) {
  claim (work_key(a) == work_key(b)) == (a == b) and (tick_key(a) == tick_key(b)) == (a == b)
  claim work_key(a) != tick_key(b)
    and work_key(a) != last_played_key
    and tick_key(a) != last_played_key
}

// What's kept of a worksheet.
pub data SavedWork {
  // These are read only in work without marks, which the first pages saved. They're still written
  // because every released page, such as one that's open in another tab, refuses work without them.
  options: List<List<Int>>,
  marks: List<SavedMarks> = [],
  arrows: List<Arrow>,
  order: List<Size>,
}

pub SavedWork is Json { is_saved = true }

// A frog that's saved with no open sizes has nothing crossed out.
pub data SavedMarks { open: List<Int>, chosen: Int? = none }

// In work without marks, a single option is chosen, and several have the rest crossed out.
pub fn SavedWork.marks_of(self, frog: Size) -> SavedMarks {
  if frog < @marks.size { return @marks[frog] }
  match @options.get(frog) {
    some([size]) => SavedMarks { open: [], chosen: size }
    some(open) => SavedMarks { open }
    none => SavedMarks { open: [] }
  }
}

// Older pages kept every pond in this one text, by their ids. It's still read, and never written.
pub data OlderProgress {
  work: Map<Text, SavedWork> = Map(),
  solved: List<Text> = [],
  last_played: Text = "",
}

pub OlderProgress is Json { is_saved = true }

pub fn OlderProgress.from_text(text: Str) -> OlderProgress? {
  json.try_decode<OlderProgress>(text) else salvage(text)
}

// Leaves out only what can't be read, such as one pond's work or one entry in the solved list.
// Returns none unless the text is a JSON object.
fn salvage(text: Str) -> OlderProgress? {
  // Otherwise a repeated name or deep nesting in one entry would fail the whole text.
  options = json.Options { allow_duplicates: true, keep_deeper_raw: true }
  saved = json.parse_with(text, options) catch _ { return none }
  if saved.root().as_object() is none { return none }

  var progress = OlderProgress { last_played: saved.at("last_played").as_text() else "" }
  for entry in saved.at("work").as_object() else json.no_members {
    work = entry.value.decode<SavedWork>() catch _ { continue }
    progress.work[entry.name] = work
  }

  for entry in saved.at("solved").as_list() else json.no_items {
    if entry.as_text() is some(id) { progress.solved.push(id) }
  }

  progress
}
