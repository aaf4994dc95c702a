// A purge, and how to find the one that removes a call's result.

import json { Json }
import ./call { Call, Field }
import ./key_tree { KeyTree, Part }
import ./rules { covers, is_next_purge, names, works_under }

// At its time, it removes the stored result of every call whose recorded key has each of these
// parts with exactly that value. With no parts, it removes them all.
pub data Purge is Json { at: Moment, key: Map<Text, Text> }

// Returns the fields that any of the purges names.
pub fn named_among(fields: [Field], purges: [Purge]) -> List<Field> {
  claim every field: Field {
    result.has(field) == (fields.has(field) and any purge in purges { names(purge, field) })
  }

  var named = Set<Text>()
  for at, purge in purges {
    invariant every name: Text {
      named.has(name) == any done in purges[..at] { done.key.has(name) }
    }

    named.extend(purge.key.keys())
  }

  fields.filter(field => field is :key(name) and named.has(name))
}

// A purge finds results by their key, so it only works if the key has every part that it names.
pub fn working_under(fields: [Field], purges: [Purge]) -> List<Purge> {
  claim identical(result, purges.filter(purge => works_under(purge, fields)))

  parts = Set.of(fields)
  purges.filter(purge => purge.key.all((name, _) => parts.has(:key(name))))
}

// A purge's time and its index in the caller's list. Purges act in this order.
pub type Turn = (Moment, Size)

spec fn is_in_order(turns: [Turn]) -> Bool {
  every b in 0..turns.size {
    every a in 0..b { turns[a] <= turns[b] }
  }
}

fn each_in_order(take lists: Map<Size, List<Turn>>) -> Map<Size, List<Turn>> {
  claim every _, turns in result { is_in_order(turns) }
  claim every node: Size {
    every turn: Turn {
      (result.get(node) is some(turns) and turns.has(turn))
        == ((old lists).get(node) is some(given) and given.has(turn))
    }
  }

  for _, edit turns in lists { turns.sort() }

  lists
}

// It's the turn of a purge that covers the call.
spec fn is_turn_for(purges: [Purge], call: Call, turn: Turn) -> Bool {
  turn.1 < purges.size and purges[turn.1].at == turn.0 and covers(purges[turn.1], call)
}

pub spec fn is_next_turn(purges: [Purge], call: Call, next: Turn?) -> Bool {
  match next {
    some(turn) =>
      is_next_purge(purges, call, turn.1) and turn.1 < purges.size and purges[turn.1].at == turn.0
    none => is_next_purge(purges, call, none)
  }
}

// Purges, arranged so that a call is only compared with those that might cover it.
pub type Schedule {
  pub readonly purges: [Purge],
  keys: KeyTree,
  // The turns of the purges whose key ends at each node, in order.
  turns: Map<Size, List<Turn>>,
}
  claim every _, turns in @turns { is_in_order(turns) }
  claim are_filed(@purges, @keys, @turns)

// The nodes that match a call's key list just the purges that cover it.
spec fn are_filed(purges: [Purge], keys: KeyTree, turns: Map<Size, List<Turn>>) -> Bool {
  opaque
  every call: Call {
    every turn: Turn {
      is_turn_for(purges, call, turn)
        == any node, listed in turns { keys.matches(node, call.key) and listed.has(turn) }
    }
  }
}

pub fn Schedule.new(purges: [Purge]) -> Schedule {
  claim never panics
  claim identical(result.purges, purges)

  sharing = sharing_by_name(purges)
  var keys = KeyTree(), nodes = List<Size>()
  for index, purge in purges {
    invariant nodes.size == index
    invariant every done, node in nodes { keys.stands_for(node, purges[done].parts(sharing)) }

    nodes.push(keys.add(purge.parts(sharing)))
  }

  // Sorting comes last, so that the purges are read in the order that they have in memory.
  all: List<Turn> = List.filled_by(purges.size, index => (purges[index].at, Size(index)))
  turns = each_in_order(all.group_by(turn => nodes[turn.1]))
  prove every index, node in nodes {
    every call: Call { keys.matches(node, call.key) == covers(purges[index], call) }
  }

  prove every index, node in nodes {
    turns.get(node) is some(listed) and listed.has((purges[index].at, index))
  }

  prove every node, listed in turns {
    every turn in listed {
      turn.1 < purges.size and turn.0 == purges[turn.1].at and nodes[turn.1] == node
    }
  }

  Schedule { purges, keys, turns }
}

// How many purges share a typical value of each name.
fn sharing_by_name(purges: [Purge]) -> Map<Text, Int> {
  var values = Map<Text, List<Text>>()
  for purge in purges {
    for name, value in purge.key { values.get_or_insert(name, []).push(value) }
  }

  Map.of_pairs(values.map((name, all) => (name, all.size / max(Set.of(all).size, 1))))
}

// Its parts, starting with those that set it apart from the most others, such as a path or a cache
// buster. Any order would find the same purges, but this one leaves a call the fewest to follow.
fn Purge.parts(self, sharing: Map<Text, Int>) -> List<Part> {
  claim every part: Part { result.has(part) == (@key.get(part.0) == part.1) }

  @key
    .map((name, value) => (name, value))
    .sorted_by(((name, _)) => (sharing.get(name) else 0, name[..]))
}

// Returns the first purge after the call that covers it.
pub fn Schedule.next_turn(self, call: Call) -> Turn? {
  spec purges = @purges
  claim is_next_turn(purges, call, result)

  nodes = @keys.nodes_matching(call.key)
  var next: Turn? = none
  for at, node in nodes {
    invariant if next is some(first) { is_turn_for(purges, call, first) and call.at < first.0 }
    invariant every done in nodes[..at] {
      every turn in @turns.get(done) else [] { turn.0 <= call.at or is_by(next, turn) }
    }

    turns = @turns.get(node) else continue
    turn = turns.get(turns.partition_point(each => each.0 <= call.at)) else continue
    next = min(turn, next else turn)
  }

  prove every index, purge in purges {
    if covers(purge, call) and call.at < purge.at {
      is_turn_for(purges, call, (purge.at, index)) and is_by(next, (purge.at, index))
    }
  }

  next
}

spec fn is_by(first: Turn?, turn: Turn) -> Bool { first is some(each) and each <= turn }
