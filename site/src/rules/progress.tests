import ./samples { clean_sheet, sized }

test "a win is recorded once, and only for the pond that was won" {
  second = Level.lesson(2).puzzle()
  won = sized(second, second.sizes, line_up: second.order.frogs)
  var progress = Progress(OlderProgress {}, Map())
  progress.record_if_solved(LoadedLevel(:lesson(1)), clean_sheet(:lesson(1)))
  progress.record_if_solved(LoadedLevel(:lesson(1)), won)
  expect progress == Progress(OlderProgress {}, Map())

  for _ in 0..2 { progress.record_if_solved(LoadedLevel(:lesson(2)), won) }

  expect progress.unsaved.keys() == ["frogs/solved/2"] and progress.is_solved(:lesson(2))
}

test "progress that's already in a browser is still read" {
  text = `{"work":{"tricky-5":{"options":[[3]],"arrows":[],"order":[0]}},"solved":["2","tricky-5"],"last_played":"2"}`
  progress = Progress(OlderProgress.from_text(text) else panic("it can't be read"), Map())
  expect progress.is_solved(:lesson(2)) and progress.is_solved(:wild(:tricky, 5))
  expect not progress.is_solved(:lesson(5)) and not progress.is_solved(:wild(:gentle, 5))
  expect progress.work_on(:wild(:tricky, 5)) == SavedWork { options: [[3]], arrows: [], order: [0] }
  expect progress.last_played() == "2"
}

test "work that's written is read back by the next page" (level: Level, work: SavedWork) {
  var progress = Progress(OlderProgress {}, Map())
  progress.save_work(level, none, work)
  reopened = Progress(OlderProgress {}, progress.unsaved)
  expect reopened.work_on(level) == work and reopened.last_played() == level.id()
}
