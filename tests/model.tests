// A slow model of the rules, which compares every pair of calls and calls none of the package's
// code.

import cachekey { Call, Cause, Field, Purge }

pub fn agree_on(a: Call, b: Call, field: Field) -> Bool {
  match field {
    :key(name) => a.key.get(name) == b.key.get(name)
    :input(name) => a.inputs.get(name) == b.inputs.get(name)
    :context(name) => a.context.get(name) == b.context.get(name)
  }
}

pub fn joins(fields: [Field], a: Call, b: Call) -> Bool {
  fields.all(field => agree_on(a, b, field))
}

fn covers(purge: Purge, call: Call) -> Bool {
  purge.key.all((name, value) => call.key.get(name) == value)
}

// Whether a purge that covers the earlier of the two calls comes between them.
pub fn is_purged(a: Call, b: Call, purges: [Purge]) -> Bool {
  purges.any(purge => {
    (a.at < purge.at <= b.at and covers(purge, a)) or (b.at < purge.at <= a.at and covers(purge, b))
  })
}

pub fn conflict(a: Call, b: Call, lifetime: Duration, purges: [Purge] = []) -> Bool {
  a.result != b.result and (a.at - b.at).abs() < lifetime and not is_purged(a, b, purges)
}

fn works(purge: Purge, fields: [Field]) -> Bool {
  purge.key.all((name, _) => fields.has(:key(name)))
}

// The purges that do something under this key.
pub fn working(purges: [Purge], fields: [Field]) -> List<Purge> {
  purges.filter(purge => works(purge, fields))
}

// The parts of the recorded keys that the purges name, by name.
pub fn kept_parts(calls: [Call], purges: [Purge]) -> List<Field> {
  named = Set.of(purges.flat_map(purge => purge.key.keys())).keys().sorted()
  named.filter(name => calls.any(call => call.key.has(name))).map(name => Field.key(name))
}

pub fn is_safe(calls: [Call], fields: [Field], lifetime: Duration, purges: [Purge] = []) -> Bool {
  acting = working(purges, fields)
  not calls.any(a => calls.any(b => conflict(a, b, lifetime, acting) and joins(fields, a, b)))
}

// Returns the hits, and how many of them are wrong.
pub fn hits(
  calls: [Call],
  fields: [Field],
  lifetime: Duration,
  purges: [Purge] = [],
) -> (Int, Int) {
  outcome = run(calls, fields, lifetime, purges)
  (outcome.hits, outcome.wrong_hits)
}

pub data Outcome { hits: Int, wrong_hits: Int, removed: List<Int> }

// Purges come before calls with the same time.
type Event = purge(Int) | call(Int)

// Runs a cache through the calls and the purges.
pub fn run(calls: [Call], fields: [Field], lifetime: Duration, purges: [Purge]) -> Outcome {
  events = List.filled_by(purges.size, index => (purges[index].at, Event.purge(index)))
    + List.filled_by(calls.size, index => (calls[index].at, Event.call(index)))
  var cache = List<Call>()
  var outcome = Outcome { hits: 0, wrong_hits: 0, removed: List.filled(purges.size, 0) }
  for (now, event) in events.sorted_by(each => each.0) {
    cache.retain(entry => now - entry.at < lifetime)
    match event {
      :purge(index) => if works(purges[index], fields) {
        outcome.removed[index] = cache.count(entry => covers(purges[index], entry))
        cache.retain(entry => not covers(purges[index], entry))
      }
      :call(index) => if cache.first_where(entry => joins(fields, entry, calls[index]))
          is some(entry) {
        outcome.hits += 1
        if entry.result != calls[index].result { outcome.wrong_hits += 1 }
      } else {
        cache.push(calls[index])
      }
    }
  }

  outcome
}

pub fn same_inputs(a: Call, b: Call) -> Bool { a.inputs == b.inputs and a.context == b.context }

// Whether no two of the calls with this one's inputs and context conflict.
pub fn is_stable(calls: [Call], call: Call, lifetime: Duration, purges: [Purge]) -> Bool {
  same = calls.filter(other => same_inputs(call, other))
  not same.any(a => same.any(b => conflict(a, b, lifetime, purges)))
}

// Why two calls with different results have them.
pub fn cause(a: Call, b: Call, lifetime: Duration, purges: [Purge]) -> Cause {
  if conflict(a, b, lifetime, purges) {
    if same_inputs(a, b) { :unexplained } else { :missing_input }
  } else if same_inputs(a, b) {
    if (a.at - b.at).abs() < lifetime { :purged } else { :expiry }
  } else {
    :undecided
  }
}

// Whether these fields keep apart every conflict that the finer ones do.
pub fn separates_like(
  calls: [Call],
  fields: [Field],
  finer: [Field],
  lifetime: Duration,
  purges: [Purge],
) -> Bool {
  not calls.any(a => calls.any(b => {
    conflict(a, b, lifetime, purges) and joins(fields, a, b) and not joins(finer, a, b)
  }))
}

// The fields that aren't ruled out. A key part never is.
pub fn allowed(fields: [Field], ruled_out: [Field]) -> List<Field> {
  fields.filter(field => field is :key(_) or not ruled_out.has(field))
}

// What the best key earns, and the fewest fields that a key with those hits adds and drops.
pub data Best { hits: Int, changes: Int }

// Tries every key that could be proposed. Returns none if no key is safe.
pub fn best_proposal(
  calls: [Call],
  lifetime: Duration,
  purges: [Purge],
  ruled_out: [Field],
) -> Best? {
  keys = subsets(allowed(recorded_fields(calls), ruled_out))
  best_of(keys, recorded_parts(calls), calls, lifetime, purges, key => {
    is_safe(calls, key, lifetime, purges)
  })
}

// Tries every way of dropping key parts, or none, once the missing inputs are in the key.
pub fn best_waste(calls: [Call], lifetime: Duration, purges: [Purge], missing: [Field]) -> Best {
  repaired = recorded_parts(calls) + missing
  keys = subsets(recorded_parts(calls)).map(parts => parts + missing)
  best = best_of(keys, repaired, calls, lifetime, purges, key => {
    separates_like(calls, key, repaired, lifetime, purges)
  })

  best else panic("dropping no part adds no conflict")
}

// Only a key that keeps the parts which purges name is of use.
fn best_of(
  keys: [List<Field>],
  current: [Field],
  calls: [Call],
  lifetime: Duration,
  purges: [Purge],
  is_valid: fn([Field]) -> Bool,
) -> Best? {
  kept = kept_parts(calls, purges)
  keys
    .filter(key => kept.all(part => key.has(part)) and is_valid(key))
    .map(key => Best {
      hits: hits(calls, key, lifetime, purges).0,
      changes: key.count(field => not current.has(field))
        + current.count(field => not key.has(field)),
    })
    .min_by(each => (-each.hits, each.changes))
}

fn recorded_fields(calls: [Call]) -> List<Field> {
  fields = calls.flat_map(call => {
    call.key.keys().map(name => Field.key(name))
      + call.inputs.keys().map(name => Field.input(name))
      + call.context.keys().map(name => Field.context(name))
  })

  Set.of(fields).keys()
}

fn recorded_parts(calls: [Call]) -> List<Field> {
  recorded_fields(calls).filter(field => field is :key(_))
}

// Every set of these fields, each in the same order.
pub fn subsets(fields: [Field]) -> List<List<Field>> {
  var sets: List<List<Field>> = [[]]
  for field in fields { sets.append(sets.map(set => set + [field])) }

  sets
}
