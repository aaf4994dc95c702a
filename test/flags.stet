// A shop's pages depend on a header, and the context also has 30 flags that don't matter. A search
// can use all of its trials on the flags, and still has to find the header.
import cachekey { Call, Field, Options }
import ./support/checks { check_answer }
import ./support/draws { Draws }

fn shop(has_language: Bool) -> List<Call> {
  var draws = Draws()
  List.filled_by(50_000, index => {
    path = draws.below(200)
    header = draws.below(80)
    var context = Map<Text, Text>.of_pairs([("header", "{header}")])
    for flag in 0..30 { context["flag{flag}"] = "{draws.below(2)}" }
    if has_language { context["language"] = "{header % 4}" }
    key = Map<Text, Text>.of_pairs([("path", "{path}")])
    Call {
      at: Moment.from_ms(index * 100),
      inputs: key,
      context,
      key,
      result: "{path}/{header % 4}",
    }
  })
}

fn main() {
  header = Field.context("header")
  for has_language in [false, true] {
    calls = shop(has_language)
    ruled_out: List<Field> = if has_language { [:context("language")] } else { [] }
    for options in [Options {}, Options { max_trials: 0 }] {
      report = cachekey.audit(calls, 10m, options, ruled_out: ruled_out)
      best = report.proposals[0]
      is_right = (report.current.hits, report.current.wrong_hits) == (48_264, 36_070)
        and report.explanations[0] == [header]
        and best.fields == [:key("path"), header]
        and best.recorded_hits == 13_020
      check_answer("{options.max_trials} trials, with {ruled_out} ruled out", is_right)
    }
  }
}
