// Audits a shop's page cache. Its key ignores the language, and has an ad campaign that the pages
// don't depend on. A price also changes after a few hours.
import cachekey { Call }

fn visit(second: Int, path: Str, campaign: Str, language: Str, page: Str) -> Call {
  Call {
    at: Moment.from_seconds(second),
    inputs: Map.of_pairs([("path", path), ("campaign", campaign)]),
    context: Map.of_pairs([("language", language)]),
    key: Map.of_pairs([("path", path), ("campaign", campaign)]),
    result: page,
  }
}

fn main() {
  calls = [
    visit(0, "/tea", "mail", "en", "Tea, $4"),
    visit(5, "/tea", "mail", "fr", "Thé, 4 $"),
    visit(9, "/tea", "radio", "en", "Tea, $4"),
    visit(12, "/jam", "mail", "en", "Jam, $6"),
    visit(20, "/tea", "poster", "en", "Tea, $4"),
    visit(31, "/jam", "radio", "en", "Jam, $6"),
    visit(9000, "/jam", "radio", "en", "Jam, $7"),
  ]

  report = cachekey.audit(calls, 1m)
  Console.print(report.summary())
}
