// What older pages saved, with every pond in one text. It's still read, and never written.
import json { Json }
import ./worksheet { SavedWork }

// Levels are saved by their ids.
pub data OlderProgress {
  work: Map<Text, SavedWork> = Map(),
  solved: List<Text> = [],
  last_played: Text = "",
}

pub OlderProgress is Json { is_saved = true }

pub fn OlderProgress.from_text(text: Str) -> OlderProgress? {
  json.try_decode<OlderProgress>(text) else salvage(text)
}

// Leaves out only what can't be read, such as one pond's work or one entry in the solved list.
// Returns none unless the text is a JSON object.
fn salvage(text: Str) -> OlderProgress? {
  // Otherwise a repeated name or deep nesting in one entry would fail the whole text.
  options = json.Options { allow_duplicates: true, keep_deeper_raw: true }
  saved = json.parse_with(text, options) catch _ { return none }
  if saved.root().as_object() is none { return none }

  var progress = OlderProgress { last_played: saved.at("last_played").as_text() else "" }
  for entry in saved.at("work").as_object() else json.no_members {
    work = entry.value.decode<SavedWork>() catch _ { continue }
    progress.work[entry.name] = work
  }

  for entry in saved.at("solved").as_list() else json.no_items {
    if entry.as_text() is some(id) { progress.solved.push(id) }
  }

  progress
}
