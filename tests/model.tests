// A slow model of the rules, which compares every pair of calls and calls none of the package's
// code.

import cachekey { Call, Cause, Field }

pub fn agree_on(a: Call, b: Call, field: Field) -> Bool {
  match field {
    :key(name) => a.key.get(name) == b.key.get(name)
    :input(name) => a.inputs.get(name) == b.inputs.get(name)
    :context(name) => a.context.get(name) == b.context.get(name)
  }
}

pub fn joins(fields: [Field], a: Call, b: Call) -> Bool {
  fields.all(field => agree_on(a, b, field))
}

pub fn conflict(a: Call, b: Call, lifetime: Duration) -> Bool {
  a.result != b.result and (a.at - b.at).abs() < lifetime
}

pub fn is_safe(calls: [Call], fields: [Field], lifetime: Duration) -> Bool {
  not calls.any(a => calls.any(b => conflict(a, b, lifetime) and joins(fields, a, b)))
}

// Returns the hits, and how many of them are wrong.
pub fn hits(calls: [Call], fields: [Field], lifetime: Duration) -> (Int, Int) {
  var cache = List<Call>(), all = 0, wrong = 0
  for call in calls.sorted_by(each => each.at) {
    cache.retain(entry => call.at - entry.at < lifetime)
    if cache.first_where(entry => joins(fields, entry, call)) is some(entry) {
      all += 1
      if entry.result != call.result { wrong += 1 }
    } else {
      cache.push(call)
    }
  }

  (all, wrong)
}

pub fn same_inputs(a: Call, b: Call) -> Bool { a.inputs == b.inputs and a.context == b.context }

// Why two calls with different results have them.
pub fn cause(a: Call, b: Call, lifetime: Duration) -> Cause {
  if conflict(a, b, lifetime) {
    if same_inputs(a, b) { :unexplained } else { :missing_input }
  } else {
    if same_inputs(a, b) { :expiry } else { :undecided }
  }
}

// Whether these fields keep apart every conflict that the finer ones do.
pub fn separates_like(calls: [Call], fields: [Field], finer: [Field], lifetime: Duration) -> Bool {
  not calls.any(a => calls.any(b => {
    conflict(a, b, lifetime) and joins(fields, a, b) and not joins(finer, a, b)
  }))
}
