test "all that's written is read back, whole or a part at a time" (progress: OlderProgress) {
  text = json.encode(progress)
  expect OlderProgress.from_text(text) == progress and salvage(text) == progress
}

test "text that isn't a JSON object has nothing to keep" {
  expect OlderProgress.from_text(each("", "ribbit", "7", "[]", `{"solved":["1"]`)) is none
}
