// A build cache's key has a part for each source file, and its results depend on half of them.
import cachekey { Call, Proposal }
import ./support/checks { check_answer, check_time, timed }

// There are as many files as builds, and one changes before every second build.
fn builds(count: Size) -> List<Call> {
  var key = Map<Text, Text>()
  for file in 0..count { key["f{file}"] = "0" }
  List.filled_by(count, build => {
    if build % 2 == 0 { key["f{build}"] = "1" }
    Call { at: Moment.from_seconds(build * 60), inputs: key, key, result: "{build / 2}" }
  })
}

fn main() {
  for (build_count, time_limit) in [(1000, 5s), (2000, 20s)] {
    calls = builds(build_count)
    (report, taken) = timed(() => cachekey.audit(calls, 10m))
    Console.print("{build_count} builds in {taken}")
    check_time("{build_count} builds", taken, time_limit)

    unchanged = Proposal {
      fields: report.key_parts,
      added: [],
      dropped: [],
      recorded_hits: build_count / 2,
    }

    is_right = report.conflicts.is_empty()
      and report.waste.is_empty()
      and report.proposals == [unchanged]
      and report.search_end is :complete
    check_answer("{build_count} builds", is_right)
  }
}
