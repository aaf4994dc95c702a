// A recorded call, and the fields of it that a key can be made from.

import json { Json }
import ./printing { printable_json }
import ./rules { has_all, has_no_repeats, key_of }

// How long a cache may serve a result after storing it.
pub type Lifetime = Duration where it >= 0s

// One call that was made without the cache. Values are compared exactly, so a digest can stand in
// for a large result.
pub data Call is Json {
  at: Moment,
  // The arguments of the call.
  inputs: Map<Text, Text> = Map(),
  // Whatever else the result might depend on, such as the user or the locale.
  context: Map<Text, Text> = Map(),
  // The key that the cache uses today, in named parts. A key that can't be taken apart is one part.
  key: Map<Text, Text>,
  result: Text,
}

// Names one value in each call.
pub type Field = key(Text) | input(Text) | context(Text)

Field is Shown {
  fn text(self) -> Text {
    match self {
      :key(name) => "key.{printable(name)}"
      :input(name) => "input.{printable(name)}"
      :context(name) => "context.{printable(name)}"
    }
  }
}

// A name may come from a query string or a header, so an odd one is quoted.
fn printable(name: Str) -> Text {
  is_plain = not name.is_empty()
    and name.bytes.all(byte => byte.is_letter() or byte.is_digit() or byte is '_' | '-' | '.')
  if is_plain { name } else { printable_json(name) }
}

// Fields are listed with key parts first, then inputs, then context, and each kind by name.
fn Field.sort_key(self) -> (Int, Text) {
  match self {
    :key(name) => (0, name)
    :input(name) => (1, name)
    :context(name) => (2, name)
  }
}

pub fn in_order(fields: [Field]) -> List<Field> {
  claim has_all(result, fields) and has_all(fields, result)

  fields.sorted_by(field => field.sort_key())
}

// Returns the fields that aren't among the others. A key can have as many parts as there are calls.
pub fn without(fields: [Field], others: [Field]) -> List<Field> {
  claim result == fields.filter(field => not others.has(field))

  left_out = Set.of(others)
  fields.filter(field => not left_out.has(field))
}

// Returns the fields that are among the others.
pub fn among(fields: [Field], others: [Field]) -> List<Field> {
  claim every field: Field {
    result.has(field) == (fields.has(field) and others.has(field))
  }

  wanted = Set.of(others)
  fields.filter(field => wanted.has(field))
}

// Each field that the call has, once.
internal fn Call.fields(self) -> List<Field> {
  claim every field: Field { result.has(field) == (@value_of(field) is not none) }
  claim has_no_repeats(result)

  @key.map((name, _) => Field.key(name))
    + @inputs.map((name, _) => Field.input(name))
    + @context.map((name, _) => Field.context(name))
}

// Returns none if the call doesn't have the field, which isn't the same as an empty value.
pub fn Call.value_of(self, field: Field) -> Text? {
  claim if field is :key(name) { result == @key.get(name) }
  claim if field is :input(name) { result == @inputs.get(name) }
  claim if field is :context(name) { result == @context.get(name) }

  match field {
    :key(name) => @key.get(name)
    :input(name) => @inputs.get(name)
    :context(name) => @context.get(name)
  }
}

// Returns the key that this call would have if keys were made of these fields.
pub fn Call.key_from(self, fields: [Field]) -> List<Text?> {
  claim result == key_of(self, fields)

  fields.map(field => @value_of(field))
}

// Returns the fields on which two calls disagree, including those that only one of them has.
pub fn differences(a: Call, b: Call) -> List<Field> {
  claim every field: Field {
    result.has(field) == (a.value_of(field) != b.value_of(field))
  }

  fields = a.fields().filter(field => a.value_of(field) != b.value_of(field))
    + b.fields().filter(field => a.value_of(field) is none)
  in_order(fields)
}

// Whether two calls disagree on any of the fields but one. It stops at the first that it finds.
pub fn differ_in_another(a: Call, b: Call, fields: Set<Field>, skipped: Field) -> Bool {
  claim result
    == any field in fields { field != skipped and a.value_of(field) != b.value_of(field) }

  a.has_unlike(b, fields, skipped) or b.has_unlike(a, fields, skipped)
}

fn Call.has_unlike(self, other: Call, fields: Set<Field>, skipped: Field) -> Bool {
  claim result == any field in fields {
    field != skipped and @value_of(field) is not none and @value_of(field) != other.value_of(field)
  }

  @key.any(
    (name, value) => other.key.get(name) != value and is_another(:key(name), fields, skipped)
  )
    or @inputs.any(
      (name, value) => other.inputs.get(name) != value and is_another(:input(name), fields, skipped)
    )
    or @context.any(
      (name, value) => other.context.get(name) != value
        and is_another(:context(name), fields, skipped)
    )
}

fn is_another(field: Field, fields: Set<Field>, skipped: Field) -> Bool {
  field != skipped and fields.has(field)
}

// Returns the indexes of the calls from earliest to latest. Calls at the same time keep their
// order.
pub fn time_order(calls: [Call]) -> List<Size> {
  claim result.size == calls.size and every index in result { index < calls.size }
  claim every index in 0..calls.size { result.has(index) }
  claim every later in 0..result.size {
    every earlier in 0..later {
      (a, b) = (result[earlier], result[later])
      calls[a].at < calls[b].at or (calls[a].at == calls[b].at and a < b)
    }
  }

  var order = List.filled_by(calls.size, index => Size(index))
  order.sort_by_int(index => calls[index].at.micros())
  order
}
