import json

fn key(pairs: [(Text, Text)]) -> Map<Text, Text> { Map.of_pairs(copy pairs) }

fn purge_at(second: Int, pairs: [(Text, Text)]) -> Purge {
  Purge { at: Moment.from_seconds(second), key: key(pairs) }
}

// Finds the next purge of a call to /tea with an empty q, at 10 s.
fn next_of(purges: [Purge]) -> Size? {
  call = Call { at: Moment.from_seconds(10), key: key([("path", "/tea"), ("q", "")]), result: "" }
  Schedule(purges).next_turn(call).map(turn => turn.1)
}

test "a purge covers a call that has each of its parts with exactly that value" {
  expect next_of([purge_at(11, [])]) == 0
  expect next_of([purge_at(11, [("q", ""), ("path", "/tea")])]) == 0
  expect next_of([purge_at(11, [("path", "/tea"), ("q", "x")])]) is none
  expect next_of([purge_at(11, [("path", "/tea"), ("page", "")])]) is none
  expect next_of([purge_at(11, [("Path", "/tea")])]) is none
}

test "the next purge is the earliest after the call, and then the first one given" {
  expect next_of([purge_at(10, []), purge_at(9, [])]) is none
  expect next_of([purge_at(13, []), purge_at(12, [("q", "")]), purge_at(12, [])]) == 1
  expect next_of([purge_at(12, []), purge_at(12, [("q", "")]), purge_at(12, [])]) == 0
}

test "a purge can be read from JSON, but not without a key" {
  text = `{"at":"1970-01-01T00:00:20Z","key":{"path":"/tea"}}`
  expect json.decode_strict<Purge>(text) == purge_at(20, [("path", "/tea")])
  expect json.try_decode<Purge>(`{"at":"1970-01-01T00:00:20Z","keys":{"path":"/tea"}}`) is none
}
