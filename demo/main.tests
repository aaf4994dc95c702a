import system { FakeLog, FakeStdout }

test "the demo finds the missing language, the wasteful campaign and the expired price" {
  var stdout = FakeStdout.new()
  with Console = edit stdout, Log = FakeLog.new() { main() }
  expect stdout.out.utf8_lossy() == """
    Audited 7 calls with a lifetime of 60s.
    The current key [key.campaign, key.path] earns 1 hit, 1 of them wrong.

    Missing input: different inputs had different results within the lifetime (1 key):
      \{"path":"/tea","campaign":"mail"}: calls 0 and 1 differ in [context.language]

    Expiry: identical inputs had different results after the lifetime (1 key):
      \{"path":"/jam","campaign":"radio"}: calls 5 and 6

    Any one of these would supply what's missing:
      [context.language]

    Key parts that only waste hits:
      [key.campaign], since [key.path, context.language] earns 3 hits

    Proposed keys:
      [key.path, context.language]: 3 hits on the recording, adds [context.language], drops [key.campaign]

    All of this holds for the recorded calls only, and isn't proven for any others.

    """
}
