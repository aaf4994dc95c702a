// A purge, and how to find the one that removes a call's result.

import json { Json }
import ./call { Call, Field }
import ./rules { covers, is_next_purge, key_of, names, works_under }

// At its time, it removes the stored result of every call whose recorded key has each of these
// parts with exactly that value. With no parts, it removes them all.
pub data Purge is Json { at: Moment, key: Map<Text, Text> }

// The key parts that it names.
fn Purge.parts(self) -> List<Field> {
  claim every field: Field { result.has(field) == names(self, field) }

  @key.keys().sorted().map(name => Field.key(name))
}

fn Purge.values_of(self, parts: [Field]) -> List<Text?> {
  claim result.size == parts.size and every at, part in parts {
    if part is :key(name) { result[at] == @key.get(name) }
  }

  parts.map(part => if part is :key(name) { @key.get(name) } else { none })
}

// Returns the fields that any of the purges names.
pub fn named_among(fields: [Field], purges: [Purge]) -> List<Field> {
  claim every field: Field {
    result.has(field) == (fields.has(field) and any purge in purges { names(purge, field) })
  }

  var named = Set<Text>()
  for at, purge in purges {
    invariant every name: Text {
      named.has(name) == any done in purges[..at] { done.key.has(name) }
    }

    named.extend(purge.key.keys())
  }

  fields.filter(field => field is :key(name) and named.has(name))
}

// A purge finds results by their key, so it only works if the key has every part that it names.
pub fn working_under(fields: [Field], purges: [Purge]) -> List<Purge> {
  claim identical(result, purges.filter(purge => works_under(purge, fields)))

  parts = Set.of(fields)
  purges.filter(purge => purge.key.all((name, _) => parts.has(:key(name))))
}

// A purge's time and its index in the caller's list. Purges act in this order.
pub type Turn = (Moment, Size)

// The purges that name one set of parts, by their values. Each list is in order.
type Batch { parts: List<Field>, turns: Map<List<Text?>, List<Turn>> }
  claim every _, turns in @turns { is_in_order(turns) }

spec fn is_in_order(turns: [Turn]) -> Bool {
  every b in 0..turns.size {
    every a in 0..b { turns[a] <= turns[b] }
  }
}

fn each_in_order(take lists: Map<List<Text?>, List<Turn>>) -> Map<List<Text?>, List<Turn>> {
  claim every _, turns in result { is_in_order(turns) }
  claim every values: List<Text?> {
    every turn: Turn {
      (result.get(values) is some(turns) and turns.has(turn))
        == ((old lists).get(values) is some(given) and given.has(turn))
    }
  }

  for _, edit turns in lists { turns.sort() }

  lists
}

// It's the turn of a purge that covers the call.
spec fn is_turn_for(purges: [Purge], call: Call, turn: Turn) -> Bool {
  turn.1 < purges.size and purges[turn.1].at == turn.0 and covers(purges[turn.1], call)
}

spec fn names_just(purge: Purge, parts: [Field]) -> Bool {
  every field: Field { parts.has(field) == names(purge, field) }
}

proof fn values_decide_cover(purge: Purge, parts: [Field], call: Call) {
  require names_just(purge, parts), parts.size <= Size.max_items()
  claim covers(purge, call) == (purge.values_of(parts) == key_of(call, parts))

  prove every name, _ in purge.key { parts.has(:key(name)) }
}

spec fn Batch.lists(self, call: Call, turn: Turn) -> Bool {
  @turns.get(key_of(call, @parts)) is some(turns) and turns.has(turn)
}

spec fn Batch.is_of(self, purges: [Purge], indexes: [Size]) -> Bool {
  every call: Call {
    every turn: Turn {
      @lists(call, turn) == (indexes.has(turn.1) and is_turn_for(purges, call, turn))
    }
  }
}

fn Batch.new(purges: [Purge], parts: [Field], indexes: [Size]) -> Batch {
  proved require every index in indexes { index < purges.size and names_just(purges[index], parts) }
  claim result.parts == parts and result.is_of(purges, indexes)

  turns: List<Turn> = indexes.map(index => (purges[index].at, index))
  prove every turn: Turn {
    turns.has(turn) == (indexes.has(turn.1) and purges[turn.1].at == turn.0)
  }

  // Sorting comes last, so that the purges are read in the order that they have in memory.
  by_values = each_in_order(turns.group_by(turn => purges[turn.1].values_of(parts)))
  batch = Batch { parts, turns: by_values }
  prove every call: Call {
    every turn in turns { batch.lists(call, turn) == covers(purges[turn.1], call) }
  } by {
    values_decide_cover(purges[turn.1], parts, call)
  }

  batch
}

fn Batch.next_turn(self, call: Call) -> Turn? {
  claim if result is some(first) { @lists(call, first) and call.at < first.0 }
  claim every turn: Turn {
    if @lists(call, turn) and call.at < turn.0 { is_by(result, turn) }
  }

  turns = try @turns.get(call.key_from(@parts))
  turns.get(turns.partition_point(turn => turn.0 <= call.at))
}

spec fn is_by(first: Turn?, turn: Turn) -> Bool { first is some(each) and each <= turn }

// Purges, arranged so that a call is only compared with those that might cover it.
pub type Schedule { pub readonly purges: [Purge], index: Index }
  claim @index.is_of(@purges)

// Each batch is filed under one of its parts, or under none if it has no parts.
type Index { batches: Map<Field?, List<Batch>> }

spec fn Index.lists(self, part: Field?, call: Call, turn: Turn) -> Bool {
  @batches.get(part) is some(batches) and any batch in batches { batch.lists(call, turn) }
}

// A call finds just the purges that cover it, and each is under none or under one of its own parts.
spec fn Index.is_of(self, purges: [Purge]) -> Bool {
  opaque
  every call: Call {
    every turn: Turn {
      if is_turn_for(purges, call, turn) {
        @lists(none, call, turn) or any name, _ in call.key { @lists(:key(name), call, turn) }
      } else {
        every part: Field? { not @lists(part, call, turn) }
      }
    }
  }
}

pub spec fn is_next_turn(purges: [Purge], call: Call, next: Turn?) -> Bool {
  match next {
    some(turn) =>
      is_next_purge(purges, call, turn.1) and turn.1 < purges.size and purges[turn.1].at == turn.0
    none => is_next_purge(purges, call, none)
  }
}

// The batch has the turns of some purges, all of which name just its parts.
spec fn Batch.is_among(self, purges: [Purge]) -> Bool {
  every call: Call {
    every turn: Turn {
      if @lists(call, turn) {
        is_turn_for(purges, call, turn) and names_just(purges[turn.1], @parts)
      }
    }
  }
}

spec fn Batch.has_purge(self, purges: [Purge], index: Size) -> Bool {
  index < purges.size and every call: Call {
    if covers(purges[index], call) { @lists(call, (purges[index].at, index)) }
  }
}

spec fn are_batches_of(batches: [Batch], purges: [Purge]) -> Bool {
  (every batch in batches { batch.is_among(purges) }) and every index in 0..purges.size {
    any batch in batches { batch.has_purge(purges, index) }
  }
}

fn batches_of(purges: [Purge]) -> List<Batch> {
  claim never panics
  claim are_batches_of(result, purges)

  indexes = List.filled_by(purges.size, index => Size(index))
  by_parts = indexes.group_by(index => purges[index].parts())
  prove every parts, members in by_parts {
    every index in members { index < purges.size and names_just(purges[index], parts) }
  }

  prove every index in 0..purges.size {
    any _, members in by_parts { members.has(index) }
  }

  by_parts.map((parts, members) => Batch(purges, parts, members))
}

pub fn Schedule.new(purges: [Purge]) -> Schedule {
  claim identical(result.purges, purges)

  Schedule { purges, index: Index(batches_of(purges), purges) }
}

fn Index.new(batches: [Batch], purges: [Purge]) -> Index {
  proved require are_batches_of(batches, purges)
  claim result.is_of(purges)

  // If purges name cache busters, there's a batch for each, and they may all name the path too.
  // So a batch is filed under the part that it shares with the fewest others.
  sharing = batches.flat_map(batch => batch.parts).group_by(part => part)
  index = Index { batches: batches.group_by(batch => batch.least_shared(sharing)) }
  prove every _, filed in index.batches {
    every batch in filed { batch.is_among(purges) }
  }

  prove every batch in batches {
    every call: Call {
      every turn: Turn {
        if batch.lists(call, turn) { index.lists(batch.least_shared(sharing), call, turn) }
      }
    }
  }

  prove every batch in batches {
    every call: Call {
      every turn: Turn {
        if batch.lists(call, turn) {
          index.lists(none, call, turn)
            or any name, _ in call.key { index.lists(:key(name), call, turn) }
        }
      }
    }
  } by {
    index.covered_call_has_the_part(batch, purges, batch.least_shared(sharing), call, turn)
  }

  index
}

// A call has every part of a purge that covers it, so it looks wherever that purge is filed.
proof fn Index.covered_call_has_the_part(
  self,
  batch: Batch,
  purges: [Purge],
  filed: Field?,
  call: Call,
  turn: Turn,
) {
  require batch.is_among(purges), batch.lists(call, turn), @lists(filed, call, turn)
  require if filed is some(part) { batch.parts.has(part) }
  claim @lists(none, call, turn) or any name, _ in call.key { @lists(:key(name), call, turn) }
}

fn Batch.least_shared(self, sharing: Map<Field, List<Field>>) -> Field? {
  claim if result is some(part) { @parts.has(part) }

  @parts.min_by(part => sharing.get(part)?.size else 0)
}

// Returns the first purge after the call that covers it.
pub fn Schedule.next_turn(self, call: Call) -> Turn? {
  spec purges = @purges
  claim is_next_turn(purges, call, result)

  var next = @index.earliest_under(none, call, none)
  for name, _ in call.key {
    invariant if next is some(first) { is_turn_for(purges, call, first) and call.at < first.0 }
    invariant @index.has_none_before(none, call, next)
    invariant every done, _ in call.key {
      _rest.has(done) or @index.has_none_before(:key(done), call, next)
    }

    next = @index.earliest_under(:key(name), call, next)
  }

  prove every index, purge in purges {
    if covers(purge, call) and call.at < purge.at {
      is_turn_for(purges, call, (purge.at, index)) and is_by(next, (purge.at, index))
    }
  }

  next
}

spec fn Index.has_none_before(self, part: Field?, call: Call, first: Turn?) -> Bool {
  every turn: Turn {
    if @lists(part, call, turn) and call.at < turn.0 { is_by(first, turn) }
  }
}

// Looks among the batches that are filed under this part, for a turn before the earliest so far.
fn Index.earliest_under(self, part: Field?, call: Call, earliest: Turn?) -> Turn? {
  claim result == earliest
    or (result is some(first) and @lists(part, call, first) and call.at < first.0)
  claim if earliest is some(turn) { is_by(result, turn) }
  claim @has_none_before(part, call, result)

  batches = @batches.get(part) else return earliest
  var next = earliest
  for at, batch in batches {
    invariant every done in batches[..at] {
      every turn: Turn {
        if done.lists(call, turn) and call.at < turn.0 { is_by(next, turn) }
      }
    }

    turn = batch.next_turn(call) else continue
    next = min(turn, next else turn)
  }

  next
}
