#!/bin/sh
# Adds this package to a new program that relies on its claims, and proves that program. An importer
# isn't given proofs/, so this also shows that those claims can be proved without it.
set -e
package=$(cd "$(dirname "$0")/.." && pwd)
work=$(mktemp -d)
trap 'rm -rf "$work"' EXIT

cd "$work"
stet new app tool empty
cd app
stet add "$package" local/cachekey > added.txt 2>&1
if grep unproved added.txt; then exit 1; fi
cat > src/main.stet <<'END'
import local/cachekey { Call, Purge, Report }

fn audited(calls: [Call]) -> Report {
  claim result.current.is_exact(calls, result.key_parts, 1m)
  claim every each in result.proposals { each.is_true_of(calls, result.key_parts, 1m) }
  claim every each in result.conflicts { each.is_true_of(calls, 1m) }
  claim every each in result.unexplained { each.is_true_of(calls, 1m) }
  claim every each in result.waste {
    each.is_true_of(calls, result.key_parts, result.explanations.first() else [], 1m)
  }

  cachekey.audit(calls, 1m)
}

fn first_conflicting_call(calls: [Call]) -> Size? {
  claim if result is some(index) { index < calls.size }

  cachekey.audit(calls, 1m).conflicts.first()?.earlier
}

fn main() {
  claim never panics

  calls = [Call { at: Moment.epoch(), key: Map(), result: "a" }]
  report = audited(cachekey.without_unexplained(calls, 1m))
  Console.print(report.summary())
  Console.print("{cachekey.replay(calls, report.key_parts, 1m).hits}")
  if first_conflicting_call(calls) is some(index) { Console.print(calls[index].result) }

  purges = [Purge { at: Moment.epoch(), key: Map() }]
  kept = cachekey.without_unexplained(calls, 1m, purges)
  Console.print(cachekey.audit(kept, 1m, purges: purges).summary())
  Console.print("{cachekey.replay(calls, report.key_parts, 1m, purges).hits}")

  Console.print(cachekey.audit(calls, 1m, ruled_out: [:context("language")]).summary())
}
END
stet prove
