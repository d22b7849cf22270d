const a = ContextId(1)
const b = ContextId(2)

test "faults add up for each context, until an ok clears them" {
  var history = LoadHistory.new()
  for context in [a, b, a] { history.note_fault(context) }
  expect history.faults(a) == 2 and history.failing_more_than(1) == [a]
  expect not history.has_loaded_since(a, 0s)

  history.note_ok(a, SlotId(0), 5s)
  expect history.faults(a) == 0 and history.failing_more_than(0) == [b]
  expect history.has_loaded_since(a, 5s) and not history.has_loaded_since(a, 6s)
}

test "taking back an ok restores just the faults that it cleared" {
  var history = LoadHistory.new()
  for _ in 0..2 { history.note_fault(a) }
  history.note_ok(a, SlotId(0), 1s)
  history.note_ok(a, SlotId(1), 1s)

  history.take_back_ok(a, SlotId(1))
  expect history.faults(a) == 0
  history.take_back_ok(a, SlotId(0))
  expect history.faults(a) == 2 and history.failing_more_than(1) == [a]
}

test "only a slot's latest ok is taken back" {
  var history = LoadHistory.new()
  history.note_fault(a)
  for time in [1s, 2s] { history.note_ok(a, SlotId(0), time) }
  history.take_back_ok(a, SlotId(0))
  expect history.faults(a) == 0
}
