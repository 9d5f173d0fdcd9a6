import ./entry { Loaded }
import ./receipt { Receipt }
import ./upgrade { add_openings }

// Writes an entry at each of these times, and returns the entries' own. Both are in ms.
fn times_of(clock: [Int]) -> List<Int> {
  var state = State {}
  for at, ms in clock {
    state.receipts.insert(at + 1, Receipt(:corn, 2, "bob", 10))
    record(edit state, Moment.from_ms(ms), "op-ann", at + 1, 10, :load(Loaded { ticket: "T{at}" }))
  }

  expect state.entries.all().keys() == List.filled_by(clock.size, at => at + 1)
  state.entries.all().values().map(entry => entry.at.ms())
}

test "an entry takes the next id, and a time in whole seconds that doesn't go back a little" {
  expect times_of([5999, 7000, 7001, 2000, 8500]) == [5000, 7000, 7000, 7000, 8000]
}

test "the previous entry's time stands if it's up to 3,600 s past the clock's second" {
  expect times_of([3_605_999, 5000, 4999, 5000]) == [3_605_000, 3_605_000, 4000, 5000]
}

test "small steps back don't add up to more than an hour" {
  expect times_of([9_000_000, 7_000_000, 5_000_000]) == [9_000_000, 9_000_000, 5_000_000]
}

test "openings follow the same rule" {
  var state = State {}
  for id in 1..=3 { state.receipts.insert(id, Receipt(:corn, 2, "bob", 10)) }
  for second in [9000, 5400, 5399] { add_openings(edit state, Moment.from_seconds(second), 1) }
  expect state.entries.all().values().map(entry => entry.at.seconds()) == [9000, 9000, 5399]
}
