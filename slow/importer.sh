#!/bin/sh
# Adds this package to a new program that must not panic, and proves that program. An importer isn't
# given proofs/, so this also shows that the claims can be proved without it.
set -e
package=$(cd "$(dirname "$0")/.." && pwd)
work=$(mktemp -d)
trap 'rm -rf "$work"' EXIT

cd "$work"
stet new app tool empty
cd app
stet add "$package" local/cachekey
cat > src/main.stet <<'END'
must not panic

import local/cachekey { Call }

fn main() {
  calls = [Call { at: Moment.epoch(), key: Map(), result: "a" }]
  report = cachekey.audit(cachekey.without_unexplained(calls, 1m), 1m)
  Console.print(report.summary())
  Console.print("{cachekey.replay(calls, report.key_parts, 1m).hits}")
}
END
stet prove
