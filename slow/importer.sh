#!/bin/sh
# Adds this package to a new program that claims never to panic, and proves that program. An importer isn't
# given proofs/, so this also shows that the claims can be proved without it.
set -e
package=$(cd "$(dirname "$0")/.." && pwd)
work=$(mktemp -d)
trap 'rm -rf "$work"' EXIT

cd "$work"
stet new app tool empty
cd app
stet add "$package" local/cachekey > added.txt 2>&1
if grep unproved added.txt; then exit 1; fi
cat > src/main.stet <<'END'
import local/cachekey { Call, Purge }

fn main() {
  claim never panics

  calls = [Call { at: Moment.epoch(), key: Map(), result: "a" }]
  report = cachekey.audit(cachekey.without_unexplained(calls, 1m), 1m)
  Console.print(report.summary())
  Console.print("{cachekey.replay(calls, report.key_parts, 1m).hits}")

  purges = [Purge { at: Moment.epoch(), key: Map() }]
  kept = cachekey.without_unexplained(calls, 1m, purges)
  Console.print(cachekey.audit(kept, 1m, purges: purges).summary())
  Console.print("{cachekey.replay(calls, report.key_parts, 1m, purges).hits}")

  Console.print(cachekey.audit(calls, 1m, ruled_out: [:context("language")]).summary())
}
END
stet prove
