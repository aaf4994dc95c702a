// Lists the calls that miss under a key, which are those that store a result.

part of recording

// Takes a key's labels, and returns the positions of all its misses in time order.
fn Recording.misses(self, labels: Labels, key: ProofOnly<List<Field>>) -> List<Size> {
  proved require @are_labels_of(labels, key)
  spec sources = @sources(key)
  claim result == range_list(0, @calls.size).filter(position => sources.get(position) == position)

  positions = @positions()
  prove positions == range_list(0, @calls.size)
  @misses_among(positions, labels.of, Map(), key)
}

fn Recording.positions(self) -> List<Size> {
  List.filled_by(@calls.size, position => Size(position))
}

// Returns those of the calls that miss, where a call's key is its label and its value, if it has
// one.
fn Recording.misses_among(
  self,
  positions: [Size],
  labels: [Size],
  values: Map<Size, Size>,
  key: ProofOnly<List<Field>>,
) -> List<Size> {
  proved require labels.size == @calls.size and @are_whole_bursts(positions, key)
  proved require every a in 0..@calls.size {
    every b in 0..@calls.size {
      @joins_in_span(key, a, b) == (labels[a] == labels[b] and values.get(a) == values.get(b))
    }
  }

  spec sources = @sources(key)
  claim result == positions.filter(position => sources.get(position) == position)
  claim result.size == count_misses(sources, positions)

  var stored = Map<(Size, Size?), Size>(), misses = List<Size>()
  for at, position in positions {
    invariant misses == positions[..at].filter(done => sources.get(done) == done)
    invariant every entry, source in stored {
      positions[..at].has(source)
        and sources[source] == source
        and entry == (labels[source], values.get(source))
    }

    invariant every done in positions[..at] {
      sources[done] != done
        or (stored.get((labels[done], values.get(done))) is some(source) and done <= source)
    }

    entry = (labels[position], values.get(position))
    is_hit = stored.get(entry) is some(source) and @is_within_lifetime(source, position)
    prove is_hit == (sources[position] != position) by {
      prove sources[position] == position or positions[..at].has(sources[position])
    }

    if not is_hit {
      stored[entry] = position
      misses.push(position)
    }
  }

  misses
}

spec fn Recording.sources(self, key: [Field]) -> [Int] { @timeline().sources(@classes(key)) }

// The calls are in time order, and include each that could give one of them a hit or get one from
// it.
spec fn Recording.are_whole_bursts(self, positions: [Size], key: [Field]) -> Bool {
  @is_in_time_order(positions) and every b in 0..@calls.size {
    every a in 0..b {
      if @joins_in_span(key, a, b) and @is_within_lifetime(a, b) {
        positions.has(a) == positions.has(b)
      }
    }
  }
}
