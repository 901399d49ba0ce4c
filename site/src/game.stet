// The pond that's open, and the player's work on it, which is saved at every change.
import router
import extra/undo
import ./rules/arrows { Arrow }
import ./rules/difficulty { Difficulty }
import ./rules/lessons { lessons }
import ./rules/level { Level, LoadedLevel, seed_count }
import ./rules/saved_formats { SavedWork }
import ./rules/worksheet { Worksheet }
import ./saving

pub live level: Level =
  Level.from_id(router.query("pond") else saving.kept.last_played()) else :lesson(1)

// A bare address means whichever pond was played last, so it can't be shared or come back to.
task put_the_pond_in_the_address {
  run while router.query("pond") is none

  router.replace("?pond={@level.id()}")
}

pub live is_address_wrong = router.query("pond") is some(id) and Level.from_id(id) is none

live loaded = LoadedLevel(@level)
pub live puzzle = @loaded.puzzle
live work: SavedWork? = saving.kept.work_on(@level)

pub live sheet = if @work is some(work) {
  Worksheet.restore(@puzzle, work)
} else {
  Worksheet(@puzzle)
}

pub live red_arrows = @sheet.red_arrows()

// Whether the line-up goes by an arrow. It needn't go by a red one.
pub type Standing = followed | ignored | red

pub fn standing_of(arrow: Arrow) -> Standing {
  if @red_arrows.has(arrow) { return :red }
  if arrow.is_obeyed(@sheet.order) { :followed } else { :ignored }
}

var history = undo.History<SavedWork>.new()
var last_saved: SavedWork? = none

// Undoing after another tab has changed this pond would erase its work.
live is_history_current = @work == @last_saved

pub fn change(make_change: fn(edit Worksheet)) {
  var changed = copy @sheet
  make_change(edit changed)
  if changed == @sheet { return }
  if not @is_history_current { @history.clear() }
  @history.record(@sheet.saved())
  save(changed.saved())
}

pub live can_undo = @is_history_current and @history.can_undo()
pub live can_redo = @is_history_current and @history.can_redo()

pub fn undo_change() {
  var latest = @sheet.saved()
  if @can_undo and @history.undo(edit latest) { save(latest) }
}

pub fn redo_change() {
  var latest = @sheet.saved()
  if @can_redo and @history.redo(edit latest) { save(latest) }
}

task forget_history_in_a_new_pond {
  restart on @level

  @history.clear()
}

fn save(latest: SavedWork) {
  (playing, shown) = (copy @level, copy @work)
  saving.change(progress => progress.save_work(playing, shown, latest))
  @last_saved = latest

  // After a move, this is the pond that's being played, whichever one was meant.
  if @is_address_wrong { router.replace("?pond={@level.id()}") }
}

pub fn is_solved(which: Level) -> Bool { saving.kept.is_solved(which) }

pub fn record_if_solved() {
  (playing, answer) = (copy @loaded, copy @sheet)
  saving.change(progress => progress.record_if_solved(playing, answer))
}

pub fn open(chosen: Level) { router.push("?pond={chosen.id()}") }

pub fn open_next() {
  open(match @level {
    :lesson(number) if number < lessons.size => :lesson(number + 1)
    :lesson(_) => new_wild_pond(:watched)
    :wild(difficulty, _) => new_wild_pond(difficulty)
  })
}

pub fn new_wild_pond(difficulty: Difficulty) -> Level {
  :wild(difficulty, Random.below(seed_count))
}

// The day turns at the player's own midnight.
pub fn pond_of_the_day() -> Level {
  local_time = Clock.now() + 1m * Window.utc_offset_minutes()
  :wild(:tricky, (local_time.ms() / 24h.ms()).floor_mod(seed_count))
}
