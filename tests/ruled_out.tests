import cachekey { Call, Field, Options, Report, audit }
import ./samples { all_fields, call, purge }

const path = Field.key("path")
const header = Field.context("header")
const language = Field.context("language")

// The shop works out the language from the header, behind its cache.
fn visit(second: Int, key: Str, accepted: Str) -> Call {
  (spoken, _) = accepted.cut('-')
  page = if spoken == "en" { "Tea" } else { "Thé" }
  call(second, key, key, page, "header={accepted} language={spoken}")
}

fn visits() -> List<Call> {
  headers = ["en-US", "fr-FR", "en-GB", "en-US", "fr-CA", "en-AU"]
  List.filled_by(headers.size, second => visit(second, "path=/tea", headers[second]))
}

fn proposed(report: Report) -> List<(List<Field>, Size)> {
  report.proposals.map(proposal => (proposal.fields, proposal.recorded_hits))
}

fn wasted(report: Report) -> List<(List<Field>, List<Field>, Size)> {
  report.waste.map(waste => (waste.parts, waste.revised_key, waste.replay.hits))
}

test "the header is proposed in place of a ruled-out language, which is still evidence" {
  free = audit(visits(), 1m)
  expect proposed(free)[0] == ([path, language], 4)

  limited = audit(visits(), 1m, ruled_out: [language])
  expect limited.explanations == [[header]] and proposed(limited) == [([path, header], 1)]
  expect free.ruled_out.is_empty() and limited.ruled_out == [language]
  expect not free.summary().contains("ruled")
  expect limited.summary().lines().filter(line => line.contains("ruled"))
    == ["Fields that are ruled out: [context.language]"]
  for report in [free, limited] {
    expect report.current.hits == 5 and report.current.wrong_hits == 2
    expect report.conflicts.map(each => (each.cause, each.earlier, each.later, each.differing))
      == [(:missing_input, 0, 1, [header, language])]
  }
}

test "fields are matched exactly, and repeats don't matter" {
  expect audit(visits(), 1m, ruled_out: [language, language])
    == audit(visits(), 1m, ruled_out: [language])

  report = audit(visits(), 1m, ruled_out: [:input("language"), :context("Language"), path])
  expect report == audit(visits(), 1m) and report.summary() == audit(visits(), 1m).summary()
}

test "two fields together stand in for a ruled-out one" {
  locales = ["en-US", "en-CA", "fr-CA", "en-US"]
  calls = List.filled_by(locales.size, second => {
    locale = locales[second]
    context = "locale={locale} language={locale[..2]} country={locale[3..]}"
    call(second, "path=/tea", "path=/tea", locale, context)
  })

  options = each(Options {}, Options { max_results: 1 })
  expect audit(calls, 1m, options).explanations[0] == [:context("locale")]

  report = audit(calls, 1m, options, ruled_out: [:context("locale")])
  expect report.explanations == [[:context("country"), language]]
  expect proposed(report) == [([path, :context("country"), language], 1)]
}

test "waste is judged with the first explanation that isn't ruled out" {
  calls = [(0, "a", "en-US"), (1, "a", "fr-FR"), (2, "b", "en-GB"), (3, "b", "en-US")].map(
    ((second, campaign, accepted)) => visit(second, "path=/tea campaign={campaign}", accepted)
  )
  expect wasted(audit(calls, 1m)) == [([:key("campaign")], [path, language], 2)]

  report = audit(calls, 1m, ruled_out: [language])
  expect wasted(report) == [([:key("campaign")], [path, header], 1)]
  expect proposed(report) == [([path, header], 1)]
}

test "a key part is kept if only a ruled-out field could replace it" {
  calls = [(0, 1), (1, 2), (2, 3), (3, 1), (4, 1)].map(((second, user)) => {
    (key, plan) = ("path=/tea user={user}", if user == 2 { "paid" } else { "free" })
    call(second, key, key, plan, "plan={plan}")
  })

  purges = [purge(4, "path=/tea")]
  expect proposed(audit(calls, 1m, purges: purges)) == [([path, :context("plan")], 2)]
  expect proposed(audit(calls, 1m, purges: purges, ruled_out: [:context("plan")]))
    == [([path, :key("user")], 1)]
}

test "ruling out an input doesn't affect the key part with its name" {
  calls = [(0, "path=/tea", "Tea"), (1, "path=/pot", "Pot"), (2, "path=/tea", "Tea")].map(
    ((second, key, page)) => call(second, key, key, page)
  )
  report = audit(calls, 1m, ruled_out: [:input("path")])
  expect report.ruled_out == [:input("path")] and proposed(report) == [([path], 1)]
}

test "nothing is suggested if two conflicting calls differ only in ruled-out fields" {
  // The header would resolve every conflict but those of the last call.
  calls = visits() + [call(6, "path=/tea", "path=/tea", "Thé", "header=en-US language=fr")]
  report = audit(calls, 1m, Options { max_trials: each(0, 1000) }, ruled_out: [language])
  expect report.conflicts.map(each => each.cause) == [:missing_input]
  expect report.unexplained.is_empty() and report.search_end == :complete
  expect report.explanations.is_empty() and report.proposals.is_empty()
}

test "a part isn't called waste for hits that a ruled-out missing input would take away" {
  calls = [
    call(0, "path=/tea campaign=a", "", "Tea", "language=en"),
    call(1, "path=/tea campaign=a", "", "Thé", "language=fr"),
    call(2, "path=/pot campaign=a", "", "Pot", "language=en"),
    call(3, "path=/pot campaign=b", "", "Pot", "language=fr"),
  ]

  expect audit(calls, 1m).waste.is_empty()
  expect audit(calls, 1m, ruled_out: [language]).waste.is_empty()
}

test "ruled-out fields are listed, are never suggested and change no evidence" (seed: u64) {
  (calls, purges) = samples.recording(seed)
  ruled_out = samples.ruled_out_for(seed, always: true)
  listed = all_fields.filter(field => {
    field is not :key(_)
      and ruled_out.has(field)
      and calls.any(each => each.value_of(field) is not none)
  })

  for lifetime in [1s, 3s, 1h] {
    for options in [Options {}, Options { max_trials: 0 }, Options { max_trials: 2 }] {
      free = audit(calls, lifetime, options, purges)
      report = audit(calls, lifetime, options, purges, ruled_out)
      expect report == Report {
        ..free,
        explanations: report.explanations,
        waste: report.waste,
        proposals: report.proposals,
        search_end: report.search_end,
        ruled_out: listed,
      }

      expect report == audit(calls, lifetime, options, purges, listed)
      suggested = report.explanations
        + report.waste.map(waste => waste.revised_key)
        + report.proposals.map(proposal => proposal.fields)
      expect not suggested.any(fields => fields.any(field => listed.has(field)))
    }
  }
}
