// Recordings for the tests, written by hand or generated.

import cachekey { Call, Field, Purge }
import random

// Reads pairs such as "path=/a lang=en".
pub fn values(pairs: Str) -> Map<Text, Text> {
  var found = Map<Text, Text>()
  for pair in pairs.words() {
    (name, value) = pair.cut('=')
    found[name] = value else panic("a pair needs an =")
  }

  found
}

pub fn call(second: Int, key: Str, inputs: Str, result: Str, context: Str = "") -> Call {
  Call {
    at: Moment.from_seconds(second),
    inputs: values(inputs),
    context: values(context),
    key: values(key),
    result,
  }
}

pub fn purge(second: Int, key: Str) -> Purge {
  Purge { at: Moment.from_seconds(second), key: values(key) }
}

// A price that's edited between two calls.
pub fn edited(second: Int = 30) -> List<Call> {
  [call(0, "path=/tea", "path=/tea", "$4"), call(second, "path=/tea", "path=/tea", "$5")]
}

// Every field that a generated recording can have.
pub const all_fields: List<Field> = [
  :key("a"),
  :key("b"),
  :key("c"),
  :input("a"),
  :input("d"),
  :context("a"),
  :context("e"),
]

// Short recordings with two values collide often. The others have groups that split many ways,
// fields that under an eighth of the calls have, and keys that are stored and expire many times.
pub table Shape | max_calls: Size | extra_values: Size | max_seconds: Size {
  short         | 19              | 0                  | 40
  varied        | 30              | 5                  | 40
  long          | 120             | 2                  | 300
}

// Generated calls and their purges. A test that asks for them runs once for each shape, both with
// purges and without.
pub fn recording(seed: u64, always_purged: Bool = false) -> (List<Call>, List<Purge>) {
  calls = generated(seed, each(Shape.all))
  purges = purges_for(calls, seed, always: always_purged)
  (calls, purges)
}

// A recording in no order, with ties and missing fields. Its results depend on some fields, and
// sometimes on the time or on chance.
pub fn generated(seed: u64, shape: Shape) -> List<Call> {
  var rng = random.new(seed), calls = List<Call>()
  causes = some_fields(rng.below(1 << all_fields.size) & rng.below(1 << all_fields.size))
  (copies_input, changes, is_flaky) = (rng.chance(0.5), rng.chance(0.3), rng.chance(0.3))
  has_rare_fields = rng.chance(0.3)
  span = rng.between(1, shape.max_seconds)
  for _ in 0..rng.below(shape.max_calls + 1) {
    var next = Call {
      at: Moment.from_seconds(rng.below(span)),
      inputs: some_values(edit rng, ["a", "d"], shape),
      context: some_values(edit rng, ["a", "e"], shape),
      key: some_values(edit rng, ["a", "b", "c"], shape),
      result: "",
    }

    // This puts some pairs of calls just inside a lifetime, and some just outside it.
    if shape is not :short and rng.chance(0.2) { next.at += 1us }
    if has_rare_fields and rng.chance(0.85) { next.context.swap_remove("e") }
    if has_rare_fields and rng.chance(0.85) { next.key.swap_remove("c") }
    if copies_input {
      next.key.swap_remove("a")
      if next.inputs.get("a") is some(value) { next.key["a"] = value }
    }

    next.result = next.key_from(causes).map(value => value else "-").join(",")
    if changes and next.at.seconds() > span / 2 { next.result += " changed" }
    if is_flaky and rng.chance(0.3) { next.result += " flaky" }
    calls.push(next)
  }

  calls
}

// Purges for a generated recording, in no order. Many share their time with a call or with each
// other, and some repeat, fall outside the recording or name a part that no key has. The test also
// runs with none, unless it always wants some.
pub fn purges_for(calls: [Call], seed: u64, always: Bool = false) -> List<Purge> {
  if not (always or each(false, true)) { return [] }
  var rng = random.new(~seed), purges = List<Purge>()
  names = ["a", "b", "c", "d"].filter(_ => rng.chance(0.45))
  for _ in 0..rng.between(1, 8) {
    near = rng.choice(calls) else call(0, "", "", "")
    offset = [0s, 0s, 0s, 1us, -1us, 1s, 3s, -1h, 1h][rng.below(9)]
    var key = if rng.chance(0.8) { copy near.key } else { some_values(edit rng, names, :short) }
    key.retain((name, _) => names.has(name) and rng.chance(0.8))
    purges.push(Purge { at: near.at + offset, key })
    if rng.chance(0.1) { purges.push(Purge { at: near.at + offset, key }) }
    if rng.chance(0.1) { purges.push(Purge { at: near.at + offset, key: Map() }) }
  }

  purges
}

// Fields to rule out of a generated recording, in no order. Some repeat, are key parts or are in no
// call. The test also runs with none, unless it always wants some.
pub fn ruled_out_for(seed: u64, always: Bool = false) -> List<Field> {
  if not (always or each(false, true)) { return [] }
  var rng = random.new(seed +% 1)
  fields = all_fields + [:input("e"), :context("A")]
  List.filled_by(rng.between(1, 5), _ => fields[rng.below(fields.size)])
}

// The fields whose bits are set.
pub fn some_fields(bits: Int) -> List<Field> {
  var fields = List<Field>()
  for place, field in all_fields {
    if ((bits >> place) & 1) == 1 { fields.push(field) }
  }

  fields
}

fn some_values(edit rng: random.Rng, names: [Str], shape: Shape) -> Map<Text, Text> {
  var found = Map<Text, Text>()
  for name in names {
    draw = rng.below(12 + 2 * shape.extra_values)
    match draw {
      0 => {}
      1..=2 => found[name] = ""
      3..=11 => found[name] = "x"
      else => found[name] = "x{draw / 2}"
    }
  }

  if rng.chance(0.5) { Map.of_pairs(found.into_list().reversed()) } else { found }
}

pub const key_parts: List<Field> = [:key("a"), :key("b"), :key("c")]

// Each call has a constant key, and flags named f0, f1 and so on as context. Its result depends on
// the first few flags, and the rest are noise.
pub fn flags(call_count: Int, flag_count: Int, cause_count: Int) -> List<Call> {
  var rng = random.new(1)
  List.filled_by(call_count, second => {
    bits = List.filled_by(flag_count, flag => "f{flag}={rng.below(2)}")
    call(second, "k=1", "", bits[..cause_count].join(" "), bits.join(" "))
  })
}
