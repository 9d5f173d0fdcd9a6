import ./entry { Loaded }
import ./receipt { Receipt }

test "an entry takes the next id, and a time in whole seconds that never goes back" {
  var state = State {}
  for at, ms in [5999, 7000, 7001, 2000, 8500] {
    state.receipts.insert(at + 1, Receipt(:corn, 2, "bob", 10))
    record(edit state, Moment.from_ms(ms), "op-ann", at + 1, 10, :load(Loaded { ticket: "T{at}" }))
  }

  expect state.entries.all().keys() == [1, 2, 3, 4, 5]
  expect state.entries.all().values().map(entry => entry.at.ms()) == [5000, 7000, 7000, 7000, 8000]
}
