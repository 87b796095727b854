test "the minute runs from the first refusal, whichever mail is refused later" {
  start = Clock.monotonic()
  var patience = Patience()
  patience.note_deferral("a", start)
  patience.forget("a")
  patience.note_deferral("b", start + 30s)
  patience.begin_round(["b"])
  expect patience.end(start + 59s) == start + 1m and patience.end(start + 1m) is none
}

test "the minute begins again once the refused mail has had another answer, or left the queue" {
  start = Clock.monotonic()
  var patience = Patience()
  patience.note_deferral("a", start)
  if each(true, false) {
    patience.forget("a")
    patience.begin_round(["a", "b"])
  } else {
    patience.begin_round(["b"])
  }

  patience.note_deferral("b", start + 5m)
  expect patience.end(start + 5m) == start + 6m
}
