import cachekey { Field, Options, audit }
import ./samples { Shape, call }

const caveat = "All of this holds for the recorded calls only, and isn't proven for any others."

test "a summary shows a few examples, counts the rest and says why there's no proposal" {
  calls = ["1", "2", "3"].flat_map(x => ["a", "b"].map(result => call(0, "k={x}", "x={x}", result)))
  expect audit(calls, 1m).summary(max_examples: 1).contains("""
    Unexplained: identical inputs had different results within the lifetime (3 keys):
      \{"k":"1"}: calls 0 and 1
      and 2 more

    Unexplained, under any key (3 sets of identical inputs):
      calls 0 and 1, 0s apart
      and 2 more
    """)

  expect audit(calls, 1m).summary().contains("\nNo key can be proposed")
}

test "a summary says that a search was cut short" {
  calls = samples.flags(50, 6, 2)
  expect audit(calls, 1h, Options { max_trials: 0 }).summary().contains("may be better answers")
  noisy = samples.flags(200, 30, 4)
  expect audit(noisy, 1h, Options { max_trials: 100 })
    .summary()
    .contains("runners-up may be missing")
  expect not audit(calls, 1h).summary().contains("max_trials")
}

test "every summary ends by saying that it only covers the recording" (seed: u64) {
  expect audit(samples.generated(seed, each(Shape.all)), 5s).summary().lines().last() == caveat
}

test "a field's name can't add a line to a summary" {
  expect "{Field.context("accept-language")}" == "context.accept-language"
  expect "{Field.input("a\nb")}" == `input."a\nb"`
}

test "a key from a query string can't clear the terminal or reverse a line" {
  calls = ["a", "b"].map(result => call(0, "q=\u{9b}2J\u{202e}", "\u{2028}={result}", result))
  expect audit(calls, 1m)
    .summary()
    .contains(`{"q":"\u009b2J\u202e"}: calls 0 and 1 differ in [input."\u2028"]`)
}
