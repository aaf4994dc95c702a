// A purge, and how to find the one that removes a call's result.

import json { Json }
import ./call { Call, Field }
import ./rules { is_next_purge, names, works_under }

// At its time, it removes the stored result of every call whose recorded key has each of these
// parts with exactly that value. With no parts, it removes them all.
pub data Purge is Json { at: Moment, key: Map<Text, Text> }

// The key parts that it names.
fn Purge.parts(self) -> List<Field> {
  claim every field: Field { result.has(field) == names(self, field) }

  @key.keys().sorted().map(name => Field.key(name))
}

fn Purge.value_of(self, field: Field) -> Text? {
  if field is :key(name) { @key.get(name) } else { none }
}

// Returns the fields that any of the purges names.
pub fn named_among(fields: [Field], purges: [Purge]) -> List<Field> {
  claim every field: Field {
    result.has(field) == (fields.has(field) and any purge in purges { names(purge, field) })
  }

  var named = Set<Text>()
  for purge in purges {
    for name, _ in purge.key { named.add(name) }
  }

  fields.filter(field => field is :key(name) and named.has(name))
}

// A purge finds results by their key, so it only works if the key has every part that it names.
pub fn working_under(fields: [Field], purges: [Purge]) -> List<Purge> {
  claim identical(result, purges.filter(purge => works_under(purge, fields)))

  parts = Set.of(fields)
  purges.filter(purge => purge.key.all((name, _) => parts.has(:key(name))))
}

// A purge's time and its index in the caller's list. Purges act in this order.
pub type Turn = (Moment, Size)

// The purges that name one set of parts, by their values. Each list is in order.
type Batch { parts: List<Field>, turns: Map<List<Text?>, List<Turn>> }

fn Batch.new(purges: [Purge], parts: [Field], indexes: [Size]) -> Batch {
  turns: List<Turn> = indexes.map(index => (purges[index].at, index))
  Batch {
    parts,
    turns: turns.sorted().group_by(turn => parts.map(part => purges[turn.1].value_of(part))),
  }
}

fn Batch.next_turn(self, call: Call) -> Turn? {
  turns = try @turns.get(call.key_from(@parts))
  turns.get(turns.partition_point(turn => turn.0 <= call.at))
}

// Purges, arranged so that a call is only compared with those that might cover it.
pub type Schedule {
  // Each batch is filed under one of its parts, or under none if it has no parts.
  batches: Map<Field?, List<Batch>>,
}

pub fn Schedule.new(purges: [Purge]) -> Schedule {
  indexes = List.filled_by(purges.size, index => Size(index))
  batches = indexes
    .group_by(index => purges[index].parts())
    .map((parts, members) => Batch(purges, parts, members))

  // If purges name cache busters, there's a batch for each, and they may all name the path too.
  // So a batch is filed under the part that it shares with the fewest others.
  sharing = batches.flat_map(batch => batch.parts).group_by(part => part)
  Schedule {
    batches: batches.group_by(batch => batch.parts.min_by(part => sharing.get(part)?.size else 0)),
  }
}

// Returns the first purge after the call that covers it.
pub fn Schedule.next_turn(self, call: Call) -> Turn? {
  var next = @earliest_under(none, call, none)
  for name, _ in call.key { next = @earliest_under(:key(name), call, next) }

  next
}

// Looks among the batches that are filed under this part, for a turn before the earliest so far.
fn Schedule.earliest_under(self, part: Field?, call: Call, earliest: Turn?) -> Turn? {
  batches = @batches.get(part) else return earliest
  var next = earliest
  for batch in batches {
    turn = batch.next_turn(call) else continue
    next = min(turn, next else turn)
  }

  next
}
