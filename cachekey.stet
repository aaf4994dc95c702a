// Audits a cache key against a recording of uncached calls.

pub module

import ./src/call
import ./src/replay as replays

pub type Call = call.Call
pub type Field = call.Field
pub type Lifetime = call.Lifetime
pub type Pair = replays.Pair
pub type Replay = replays.Replay

// Returns what a cache would have done with these calls if its keys were made of these fields. Use
// it to try a proposal on a recording that the audit hasn't seen.
pub fn replay(calls: [Call], fields: [Field], lifetime: Lifetime) -> Replay {
  replays.replay(calls, fields, lifetime)
}
