import cachekey { Call, Field, Options, audit }
import json
import ./model
import ./samples { all_fields, call, edited, purge }

const caveat = "All of this holds for the recorded calls only, and isn't proven for any others."

test "a summary shows a few examples, counts the rest and says why there's no proposal" {
  calls = ["1", "2", "3"].flat_map(x => ["a", "b"].map(result => call(0, "k={x}", "x={x}", result)))
  expect audit(calls, 1m).summary(max_examples: 1).contains("""
    Unexplained: identical inputs had different results within the lifetime (3 keys):
      \{"k":"1"}: calls 0 and 1
      and 2 more

    Unexplained, under any key (3 sets of identical inputs):
      calls 0 and 1, 0s apart
      and 2 more
    """)

  expect audit(calls, 1m).summary().contains("\nNo key can be proposed")
}

test "a summary says that a search was cut short" {
  calls = samples.flags(50, 6, 2)
  expect audit(calls, 1h, Options { max_trials: 0 }).summary().contains("may be better answers")
  noisy = samples.flags(200, 30, 4)
  expect audit(noisy, 1h, Options { max_trials: 100 })
    .summary()
    .contains("runners-up may be missing")
  expect not audit(calls, 1h).summary().contains("max_trials")
}

test "every summary ends by saying that it only covers the recording" (seed: u64) {
  (calls, purges) = samples.recording(seed)
  summary = audit(calls, 5s, purges: purges).summary()
  expect summary.lines().last() == caveat
  expect summary.lower_ascii().contains("purge") == not purges.is_empty()
}

test "a summary says what the purges did, and that one may be why a change is undecided" {
  calls = edited() + [call(0, "path=/pot", "x=1", "a"), call(9, "path=/pot", "x=2", "b")]
  purges = [purge(30, "path=/tea"), purge(5, "path=/pot"), purge(5, "path=/jam")]
  expect audit(calls, 1m, purges: purges).summary() == """
    Audited 4 calls with a lifetime of 60s.
    The current key [key.path] earns 0 hits.

    These findings assume that every purge is carried out.
    1 of the 3 purges removed nothing.
    Key parts that are kept for purges: [key.path]

    Purged: identical inputs had different results after a purge (1 key):
      \{"path":"/tea"}: calls 0 and 1

    Undecided: different inputs had different results after the lifetime or a purge (1 key):
      \{"path":"/pot"}: calls 2 and 3 differ in [input.x]

    Proposed keys:
      [key.path]: 0 hits on the recording, unchanged

    {caveat}
    """

  expect audit(calls, 1m, purges: [purge(5, "")]).summary().contains("kept for purges: none\n")
  expect audit(calls, 5s)
    .summary()
    .contains("different inputs had different results after the lifetime (1 key):")
}

test "a summary says when it's the ruled-out fields that leave no key to propose" {
  calls = [call(0, "k=1", "", "Tea", "language=en"), call(1, "k=1", "", "Thé", "language=fr")]
  expect audit(calls, 1m, ruled_out: [:context("language")]).summary() == """
    Audited 2 calls with a lifetime of 60s.
    The current key [key.k] earns 1 hit, 1 of them wrong.
    Fields that are ruled out: [context.language]

    Missing input: different inputs had different results within the lifetime (1 key):
      \{"k":"1"}: calls 0 and 1 differ in [context.language]

    Some conflicting calls have the same key, and differ only in ruled-out fields.
    So nothing supplies what's missing, waste isn't judged and no key can be proposed.
    {caveat}
    """

  both = audit(calls + edited(), 1m, ruled_out: [:context("language")]).summary()
  expect both.contains("only in ruled-out fields") and both.contains("context and key conflict")

  unexplained = audit(calls + edited(), 1m, ruled_out: [:input("path")]).summary()
  expect unexplained.contains("context and key conflict")
  expect not unexplained.contains("only in ruled-out fields")
}

test "a summary gives just the reasons that there are for having no proposal" (seed: u64) {
  (calls, purges) = samples.recording(seed)
  ruled_out = samples.ruled_out_for(seed)
  summary = audit(calls, 5s, purges: purges, ruled_out: ruled_out).summary()
  expect summary.contains("only in ruled-out fields")
    == not model.separates_like(calls, model.allowed(all_fields, ruled_out), all_fields, 5s, purges)
  expect summary.contains("context and key conflict")
    == not model.is_safe(calls, all_fields, 5s, purges)
}

test "the ruled-out fields are named in order on one line, whatever their names" {
  calls = [Call { ..call(0, "k=1", "", "ok", "b=1 a=1"), inputs: Map.of_pairs([("x\ny", "")]) }]
  report = audit(calls, 1m, ruled_out: [:context("b"), :context("a"), :input("x\ny")])
  expect report.summary().lines()[2]
    == `Fields that are ruled out: [input."x\ny", context.a, context.b]`
}

test "a field's name can't add a line to a summary" {
  expect "{Field.context("accept-language")}" == "context.accept-language"
  expect "{Field.input("a\nb")}" == `input."a\nb"`
}

test "a key from a query string can't clear the terminal or reverse a line" {
  calls = ["a", "b"].map(result => call(0, "q=\u{9b}2J\u{202e}", "\u{2028}={result}", result))
  expect audit(calls, 1m)
    .summary()
    .contains(`{"q":"\u009b2J\u202e"}: calls 0 and 1 differ in [input."\u2028"]`)
}

test "any name or value is shown in full, with nothing that a terminal would act on" (text: Text) {
  for odd in [0x0a, 0x1b, 0x7f, 0x85, 0x61c, 0x2029, 0x2066, 0x10fe80] {
    name = "{text}{Char.of(u32(odd)) else panic("it's a character")}"
    calls = ["a", "b"].map(result => Call {
      at: Moment.epoch(),
      inputs: Map.of_pairs([(name, result)]),
      key: Map.of_pairs([(name, name)]),
      result,
    })

    summary = audit(calls, 1m).summary()
    expect not summary.char_list().any(char => char != '\n' and char.is_unsafe_to_print())
    field = "{Field.input(name)}"
    key = summary.lines()[4].trim_suffix(": calls 0 and 1 differ in [{field}]")
    expect json.decode<Map<Text, Text>>(key) == calls[0].key
    expect json.decode<Text>(field.trim_prefix("input.")) == name
  }
}
