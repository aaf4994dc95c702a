// Finds the most parts that a key can take at no cost, where each is free alone but not all are
// together. With calls at 0, 50 and 100 s and a lifetime of a minute, a part that sets the first
// apart is free, and so is one that sets the last apart, but both would cost the only hit.
//
// That takes a search. Cache busters can pose hundreds of such choices, so each is made by itself,
// on just the calls that it affects. Those are whole *bursts* (see recording/bursts.stet).

part of restoring

// Parts that compete with each other, and the bursts in which they do. They cost no hits in any
// other burst, and no other part costs any in these.
type Knot { parts: Set<Field>, bursts: List<List<Size>> }

type Untangled {
  // The parts to leave out, so that the rest cost no hits.
  dropped: List<Field>,
  // No choice leaves out fewer than this. It's the size of `dropped`, if there were enough trials.
  min_dropped: Size,
  trials: Size,
}

// Takes parts that are each free with the key, and the best choice of them so far. No two knots
// share a call, so a trial in each of them comes to one pass over the recording.
fn untangle(
  recording: Recording,
  key: [Field],
  parts: [Field],
  chosen: Set<Field>,
  max_trials: Size,
) -> Untangled {
  claim result.trials <= max_trials and result.min_dropped <= result.dropped.size

  var dropped = List<Field>(), min_dropped: Size = 0, trials: Size = 0
  for knot in find_knots(recording, key, parts) {
    invariant min_dropped <= dropped.size

    calls = knot.calls(recording)
    small = Recording(calls, recording.lifetime, [])
    best = search_knot(small, small.key_parts.filter(part => chosen.has(part)), max_trials)
    left_out = without(small.key_parts, best.kept)
    dropped.extend(left_out)

    // If the trials ran out, all that's known is that the knot can't keep all of its parts.
    min_dropped = (if best.is_sure { left_out.size } else { min(left_out.size, 1) }) + min_dropped
    trials = max(trials, best.trials)
  }

  Untangled { dropped, min_dropped, trials }
}

// A burst that loses no hits to all of the parts loses none to some of them, so it's in no knot.
// Nor is a part that doesn't vary within any of the other bursts.
fn find_knots(recording: Recording, key: [Field], parts: [Field]) -> List<Knot> {
  claim every knot in result { are_positions(knot.bursts, recording) }

  bursts = recording.bursts_that_lose(key, parts)
  wanted = Set.of(parts)
  var unvisited = Map<Size, Knot>(), bursts_with = Map<Field, List<Size>>()
  for number, burst in bursts {
    invariant every _, piece in unvisited { are_positions(piece.bursts, recording) }

    varying = varying_in(recording, burst).filter(field => wanted.has(field))
    for part in varying { bursts_with.get_or_insert(part, []).push(number) }
    unvisited[number] = Knot { parts: varying, bursts: [burst] }
  }

  var knots = List<Knot>()
  for first in 0..bursts.size {
    invariant every _, piece in unvisited { are_positions(piece.bursts, recording) }
    invariant every knot in knots { are_positions(knot.bursts, recording) }

    var knot = Knot { parts: Set(), bursts: [] }, linked: List<Size> = [first]
    while linked.pop() is some(number) {
      invariant every _, piece in unvisited { are_positions(piece.bursts, recording) }
      invariant are_positions(knot.bursts, recording)
      decreases (unvisited.size, linked.size)

      piece = unvisited.swap_remove(number) else continue
      knot.bursts.extend(piece.bursts)
      knot.parts.add_all(piece.parts)
      for part in piece.parts { linked.append(bursts_with.swap_remove(part) else []) }
    }

    if not knot.bursts.is_empty() { knots.push(knot) }
  }

  knots
}

fn varying_in(recording: Recording, positions: [Size]) -> Set<Field> {
  proved require every position in positions { position < recording.calls.size }

  var fields = Set<Field>()
  for at in 1..positions.size {
    fields.extend(
      differences(recording.call_at(positions[at - 1]), recording.call_at(positions[at]))
    )
  }

  fields
}

// Stands for the key that the parts are added to, and for the purges.
const burst_name = "burst"

fn with_burst(parts: [Field]) -> List<Field> { [Field.input(burst_name)] + parts }

// The knot's calls, with just its parts in their keys, and their burst as an input.
fn Knot.calls(self, recording: Recording) -> List<Call> {
  proved require are_positions(@bursts, recording)

  var calls = List<Call>()
  for number, burst in @bursts {
    for position in burst {
      call = recording.call_at(position)
      var key = copy call.key
      key.retain((name, _) => @parts.has(:key(name)))
      calls.push(Call {
        at: call.at,
        inputs: Map.of_pairs([(burst_name, "{number}")]),
        key,
        result: "",
      })
    }
  }

  calls
}

spec fn are_positions(bursts: [List<Size>], recording: Recording) -> Bool {
  every burst in bursts {
    every position in burst { position < recording.calls.size }
  }
}

// The parts that have been kept, and those that could each still be added at no cost.
type Branch { kept: List<Field>, free: List<Field> }

type Choice { kept: List<Field>, is_sure: Bool, trials: Size }

// Takes a knot's recording, and looks for more parts that are free together than those given.
fn search_knot(knot: Recording, given: [Field], max_trials: Size) -> Choice {
  claim result.trials <= max_trials

  hits = knot.hits(knot.groups_in_spans(with_burst([])))
  var best = copy given, trials: Size = 0
  var open: List<Branch> = [Branch { kept: [], free: knot.key_parts }]
  while open.pop() is some(branch) {
    decreases (max_trials - trials, open.size)

    all = branch.kept + branch.free
    if all.size <= best.size { continue }
    if trials == max_trials { return Choice { kept: best, is_sure: false, trials } }
    trials += 1
    if knot.hits(knot.groups_in_spans(with_burst(all))) == hits {
      best = all
    } else if branch.free.first() is some(next) {
      (more, rest) = (branch.kept + [next], branch.free[1..])
      open.push(Branch { kept: branch.kept, free: rest })
      open.push(Branch {
        free: without(rest, costly_among(knot, with_burst(more), rest)),
        kept: more,
      })

      trials += min(rest.size, max_trials - trials)
    }
  }

  Choice { kept: best, is_sure: true, trials }
}
