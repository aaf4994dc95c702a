// The definitions that the package's claims are written in. None of them is compiled.

import ./call { Call, Field, time_order }
import ./purge { Purge }

// What ends a stored result's life.
pub spec data Policy { lifetime: Duration, purges: [Purge] }

pub spec fn joins(fields: [Field], a: Call, b: Call) -> Bool {
  every field in fields { a.value_of(field) == b.value_of(field) }
}

pub spec fn key_of(call: Call, fields: [Field]) -> [Text?] {
  opaque

  claim result.size == fields.size
    and every at, field in fields { result[at] == call.value_of(field) }

  fields.map(field => call.value_of(field))
}

pub spec fn have_same_inputs(a: Call, b: Call) -> Bool {
  a.inputs == b.inputs and a.context == b.context
}

// The fields are the parts of the key that any of the calls has.
pub spec fn are_key_parts(calls: [Call], fields: [Field]) -> Bool {
  every field: Field {
    fields.has(field)
      == (field is :key(_) and any call in calls { call.value_of(field) is not none })
  }
}

// The fields are the inputs and context that any of the calls has.
pub spec fn are_input_fields(calls: [Call], fields: [Field]) -> Bool {
  every field: Field {
    fields.has(field)
      == (field is not :key(_) and any call in calls { call.value_of(field) is not none })
  }
}

pub proof fn key_parts_make_the_key(calls: [Call], fields: [Field]) {
  require are_key_parts(calls, fields)
  claim every a in calls {
    every b in calls { joins(fields, a, b) == (a.key == b.key) }
  } by {
    prove if joins(fields, a, b) { a.key == b.key } by {
      prove every name: Text { a.value_of(:key(name)) == b.value_of(:key(name)) }
    }
  }
}

pub proof fn input_fields_make_the_inputs(calls: [Call], fields: [Field]) {
  require are_input_fields(calls, fields)
  claim every a in calls {
    every b in calls { joins(fields, a, b) == have_same_inputs(a, b) }
  } by {
    prove if joins(fields, a, b) { have_same_inputs(a, b) } by {
      prove every name: Text { a.value_of(:input(name)) == b.value_of(:input(name)) }
      prove every name: Text { a.value_of(:context(name)) == b.value_of(:context(name)) }
    }
  }
}

// None of the fields is ruled out. A key part can't be.
pub spec fn avoids(fields: [Field], ruled_out: [Field]) -> Bool {
  every field in fields { field is :key(_) or not ruled_out.has(field) }
}

pub spec fn differ_only_in(fields: [Field], a: Call, b: Call) -> Bool {
  every field: Field { fields.has(field) or a.value_of(field) == b.value_of(field) }
}

pub spec fn names(purge: Purge, field: Field) -> Bool {
  field is :key(name) and purge.key.has(name)
}

pub spec fn covers(purge: Purge, call: Call) -> Bool {
  every name, value in purge.key { call.key.get(name) == value }
}

// The purge covers the call and comes after it. It comes before a call with the same time.
pub spec fn follows(purge: Purge, call: Call) -> Bool { covers(purge, call) and call.at < purge.at }

// It's the index of the first purge that follows the call, or none if none does. Purges with the
// same time act in the order given.
pub spec fn is_next_purge(purges: [Purge], call: Call, next: Size?) -> Bool {
  opaque
  (if next is some(first) { first < purges.size and follows(purges[first], call) })
    and every index, purge in purges {
      if follows(purge, call) {
        next is some(first)
          and (purges[first].at < purge.at or (purges[first].at == purge.at and first <= index))
      }
    }
}

// A purge that covers the earlier call comes between the two.
pub spec fn is_purged_between(purges: [Purge], earlier: Call, later: Call) -> Bool {
  opaque
  any purge in purges { follows(purge, earlier) and purge.at <= later.at }
}

// The key has every part that the purge names.
pub spec fn works_under(purge: Purge, fields: [Field]) -> Bool {
  every name, _ in purge.key { fields.has(:key(name)) }
}

// The key has each part of the recorded keys that any purge names.
pub spec fn keeps_purges_working(calls: [Call], purges: [Purge], fields: [Field]) -> Bool {
  every purge in purges {
    every name, _ in purge.key {
      fields.has(:key(name)) or every call in calls { not call.key.has(name) }
    }
  }
}

pub proof fn purged_parts_keep_purges_working(calls: [Call], purges: [Purge], parts: [Field]) {
  require are_purged_parts(calls, purges, parts)
  claim every key: List<Field> {
    if has_all(key, parts) { keeps_purges_working(calls, purges, key) }
  }
}

// The policy of a cache with this key, in which the other purges do nothing.
pub spec fn Policy.under(self, fields: [Field]) -> Policy {
  Policy { lifetime: @lifetime, purges: @purges.filter(purge => works_under(purge, fields)) }
}

// The fields are the parts of the key that any of the calls has and any of the purges names.
pub spec fn are_purged_parts(calls: [Call], purges: [Purge], fields: [Field]) -> Bool {
  opaque
  every field: Field {
    fields.has(field)
      == ((any purge in purges { names(purge, field) })
        and any call in calls { call.value_of(field) is not none })
  }
}

pub spec fn are_covered_alike(purges: [Purge], a: Call, b: Call) -> Bool {
  opaque
  every purge in purges { covers(purge, a) == covers(purge, b) }
}

pub proof fn purged_parts_decide_cover(
  calls: [Call],
  purges: [Purge],
  fields: [Field],
  a: Size,
  b: Size,
) {
  require are_purged_parts(calls, purges, fields), a < calls.size, b < calls.size
  claim if joins(fields, calls[a], calls[b]) { are_covered_alike(purges, calls[a], calls[b]) } by {
    prove every purge in purges {
      every name, _ in purge.key {
        names(purge, :key(name)) and calls[a].value_of(:key(name)) == calls[b].value_of(:key(name))
      }
    }
  }
}

// Takes three calls in time order.
pub proof fn purge_falls_on_one_side(purges: [Purge], a: Call, b: Call, c: Call) {
  claim if a.at <= b.at <= c.at and are_covered_alike(purges, a, b) {
    is_purged_between(purges, a, c)
      == (is_purged_between(purges, a, b) or is_purged_between(purges, b, c))
  }
}

// A purge stays between two calls if the later one is moved later.
pub proof fn stays_purged(purges: [Purge], a: Call, b: Call, c: Call) {
  claim if b.at <= c.at and is_purged_between(purges, a, b) { is_purged_between(purges, a, c) }
}

pub spec fn are_within(a: Call, b: Call, lifetime: Duration) -> Bool {
  a.at - b.at < lifetime and b.at - a.at < lifetime
}

pub spec fn are_in_conflict(a: Call, b: Call, policy: Policy) -> Bool {
  a.result != b.result
    and are_within(a, b, policy.lifetime)
    and not is_purged_between(policy.purges, a, b)
    and not is_purged_between(policy.purges, b, a)
}

// No two calls with this one's inputs and context conflict.
pub spec fn is_stable(calls: [Call], call: Call, policy: Policy) -> Bool {
  every a in calls {
    every b in calls {
      not (have_same_inputs(call, a) and have_same_inputs(a, b) and are_in_conflict(a, b, policy))
    }
  }
}

// The calls at these indexes conflict, the earlier one is named first, and the key joins them.
pub spec fn is_joined_conflict(
  calls: [Call],
  fields: [Field],
  policy: Policy,
  earlier: Size,
  later: Size,
) -> Bool {
  earlier < calls.size
    and later < calls.size
    and calls[earlier].at <= calls[later].at
    and joins(fields, calls[earlier], calls[later])
    and are_in_conflict(calls[earlier], calls[later], policy)
}

// A key made of these fields joins no two calls whose results conflict within the lifetime.
pub spec fn is_safe(calls: [Call], fields: [Field], policy: Policy) -> Bool {
  every i in 0..calls.size {
    every j in 0..calls.size {
      not (joins(fields, calls[i], calls[j]) and are_in_conflict(calls[i], calls[j], policy))
    }
  }
}

// The hits of a cache that starts empty, and is given the calls in time order.
pub spec fn recorded_hits(calls: [Call], fields: [Field], policy: Policy) -> Int {
  hits_so_far(calls, time_order(calls), calls.size, fields, policy)
}

pub spec fn hits_so_far(
  calls: [Call],
  order: [Size],
  count: Int,
  fields: [Field],
  policy: Policy,
) -> Int {
  if count <= 0 { return 0 }
  before = hits_so_far(calls, order, count - 1, fields, policy)
  index = order.get(count - 1) else return before
  call = calls.get(index) else return before
  stored = stored_so_far(calls, order, count - 1, fields, policy, key_of(call, fields))
  if is_fresh(calls, stored, call, policy) { before + 1 } else { before }
}

// The hits of that cache whose answer isn't the call's recorded result.
pub spec fn recorded_wrong_hits(calls: [Call], fields: [Field], policy: Policy) -> Int {
  wrong_hits_so_far(calls, time_order(calls), calls.size, fields, policy)
}

pub spec fn wrong_hits_so_far(
  calls: [Call],
  order: [Size],
  count: Int,
  fields: [Field],
  policy: Policy,
) -> Int {
  if count <= 0 { return 0 }
  before = wrong_hits_so_far(calls, order, count - 1, fields, policy)
  index = order.get(count - 1) else return before
  call = calls.get(index) else return before
  stored = stored_so_far(calls, order, count - 1, fields, policy, key_of(call, fields))
  is_wrong = is_fresh(calls, stored, call, policy)
    and stored is some(source)
    and calls[source].result != call.result
  if is_wrong { before + 1 } else { before }
}

// How many results the purge with this index removes from that cache before they expire.
pub spec fn recorded_removals(calls: [Call], fields: [Field], policy: Policy, purge: Size) -> Int {
  range_list(0, calls.size)
    .count(position => is_removed(calls, time_order(calls), position, fields, policy, purge))
}

// The call misses and so stores its result, and this purge is the first to cover it.
pub spec fn is_removed(
  calls: [Call],
  order: [Size],
  position: Int,
  fields: [Field],
  policy: Policy,
  purge: Size,
) -> Bool {
  index = order.get(position) else return false
  call = calls.get(index) else return false
  stored = stored_so_far(calls, order, position, fields, policy, key_of(call, fields))
  not is_fresh(calls, stored, call, policy)
    and is_next_purge(policy.purges, call, purge)
    and purge < policy.purges.size
    and policy.purges[purge].at - call.at < policy.lifetime
}

// The last of the first few calls to store its result under a key. Only a miss stores one.
pub spec fn stored_so_far(
  calls: [Call],
  order: [Size],
  count: Int,
  fields: [Field],
  policy: Policy,
  key: [Text?],
) -> Size? {
  if count <= 0 { return none }
  before = stored_so_far(calls, order, count - 1, fields, policy, key)
  index = order.get(count - 1) else return before
  call = calls.get(index) else return before
  if key_of(call, fields) == key and not is_fresh(calls, before, call, policy) {
    index
  } else {
    before
  }
}

// The stored result has neither expired nor been purged by the time of this call.
pub spec fn is_fresh(calls: [Call], stored: Size?, call: Call, policy: Policy) -> Bool {
  stored is some(index)
    and index < calls.size
    and call.at - calls[index].at < policy.lifetime
    and not is_purged_between(policy.purges, calls[index], call)
}

pub spec fn has_no_repeats<Item: Exact>(items: [Item]) -> Bool {
  every b in 0..items.size {
    every a in 0..b { items[a] != items[b] }
  }
}

pub spec fn has_all(fields: [Field], wanted: [Field]) -> Bool {
  every field in wanted { fields.has(field) }
}
