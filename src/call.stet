// A recorded call, and the fields of it that a key can be made from.

import json { Json }

// How long a cache may serve a result after storing it.
pub type Lifetime = Duration where it >= 0s

// One call that was made without the cache. Values are compared exactly, so a digest can stand in
// for a large result.
pub data Call is Json {
  at: Moment,
  // The arguments of the call.
  inputs: Map<Text, Text> = Map(),
  // Whatever else the result might depend on, such as the user or the locale.
  context: Map<Text, Text> = Map(),
  // The key that the cache uses today, in named parts. A key that can't be taken apart is one part.
  key: Map<Text, Text>,
  result: Text,
}

// Names one value in each call.
pub type Field = key(Text) | input(Text) | context(Text)

Field is Shown {
  fn text(self) -> Text {
    match self {
      :key(name) => "key.{name}"
      :input(name) => "input.{name}"
      :context(name) => "context.{name}"
    }
  }
}

// Returns none if the call doesn't have the field, which isn't the same as an empty value.
pub fn Call.value_of(self, field: Field) -> Text? {
  claim if field is :key(name) { result == @key.get(name) }
  claim if field is :input(name) { result == @inputs.get(name) }
  claim if field is :context(name) { result == @context.get(name) }

  match field {
    :key(name) => @key.get(name)
    :input(name) => @inputs.get(name)
    :context(name) => @context.get(name)
  }
}

// Returns the key that this call would have if keys were made of these fields.
pub fn Call.key_from(self, fields: [Field]) -> List<Text?> {
  claim result == fields.map(field => @value_of(field))

  fields.map(field => @value_of(field))
}

// Returns the indexes of the calls from earliest to latest. Calls at the same time keep their
// order.
pub fn time_order(calls: [Call]) -> List<Size> {
  var order = List.filled_by(calls.size, index => Size(index))
  order.sort_by_int(index => calls[index].at.micros())
  order
}
