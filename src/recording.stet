// A recording with its values replaced by numbers, so that many keys can be tried on it quickly.
//
// A call's *index* is its place in the caller's list, and its *position* is its place in time
// order. Everything here holds positions, which only become indexes as they're reported.
//
// Only keys that have the parts which purges name are of use, and none of them shares a result
// between two spans (see spans.stet). So every key is tried as if the span were a part of it, and
// the searches needn't know about purges. Nor do they drop such a part, since it then costs no
// hits.

import ./call { Call, Field, Lifetime, time_order, without }
import ./columns { Column, Columns }
import ./groups { Groups }
import ./hits { Timeline, count_misses, counts_the_hits, only_these_count }
import ./labels { Labels }
import ./purge { Purge, named_among }
import ./rules {
  Policy, are_covered_alike, are_in_conflict, are_input_fields, are_key_parts, are_purged_parts,
  has_all, have_same_inputs, input_fields_make_the_inputs, is_next_purge, is_purged_between,
  is_removed, is_safe, joins, key_of, purged_parts_decide_cover, recorded_hits, recorded_removals,
  stays_purged,
}
import ./spans { Spans }

part recording/bursts, recording/counting, recording/misses
part recording/pairs, recording/purging, recording/rarity

pub type Recording {
  pub readonly calls: [Call],
  pub readonly lifetime: Lifetime,
  pub readonly purges: [Purge],
  // The index of the call at each position.
  pub readonly indexes: List<Size>,
  // The parts of the current key, by name.
  pub readonly key_parts: List<Field>,
  // Those of them that any purge names.
  pub readonly purged_parts: List<Field>,
  // The inputs and context that any call has.
  pub readonly input_fields: List<Field>,
  pub readonly results: Labels,
  // Calls with identical inputs and context have the same label.
  pub readonly inputs: Labels,
  pub readonly spans: Labels,
  // The index of the first purge that covers each call and comes after it.
  next_purges: List<Size?>,
  times: List<Moment>,
  columns: Columns,
  // The labels of each common field (see rarity.stet), since the search asks for them over and
  // over.
  common_labels: Map<Field, Labels>,
}
  claim @indexes.size == @calls.size and every index in @indexes { index < @calls.size }
  claim @times.size == @calls.size
    and @results.of.size == @calls.size
    and @inputs.of.size == @calls.size
  claim @columns.call_count == @calls.size
  claim @indexes == time_order(@calls)
  claim every position, index in @indexes { @times[position] == @calls[index].at }
  claim every later in 0..@times.size {
    every earlier in 0..later {
      @times[earlier] <= @times[later] and @indexes[earlier] != @indexes[later]
    }
  }
  claim every index in 0..@calls.size { @indexes.has(index) }
  claim holds_values(@columns, @calls, @indexes)
  claim are_key_parts(@calls, @key_parts) and are_input_fields(@calls, @input_fields)
  claim every a, first in @indexes {
    every b, second in @indexes {
      (@results.of[a] == @results.of[b]) == (@calls[first].result == @calls[second].result)
    }
  }
  claim every a, first in @indexes {
    every b, second in @indexes {
      (@inputs.of[a] == @inputs.of[b]) == have_same_inputs(@calls[first], @calls[second])
    }
  }
  claim are_purged_parts(@calls, @purges, @purged_parts) and has_all(@key_parts, @purged_parts)
  claim @next_purges.size == @calls.size and @spans.of.size == @calls.size
  claim are_spans(@spans, @next_purges, @calls, @indexes, @purges, @purged_parts)
  claim every field, labels in @common_labels { @columns.are_labels_of(labels, [field]) }

spec fn holds_values(columns: Columns, calls: [Call], indexes: [Size]) -> Bool {
  every position, index in indexes {
    index < calls.size and every field: Field {
      columns.text_at(position, field) == calls[index].value_of(field)
    }
  }
}

pub fn Recording.new(calls: [Call], lifetime: Lifetime, purges: [Purge]) -> Recording {
  claim never panics
  claim identical(result.calls, calls) and result.lifetime == lifetime
  claim identical(result.purges, purges)

  indexes = time_order(calls)
  times = indexes.map(index => calls[index].at)
  var columns = Columns(), results = Column()
  for position, index in indexes {
    invariant columns.call_count == position and results.end() == position
    invariant holds_values(columns, calls, indexes[..position])
    invariant every done in 0..position { results.text_at(done) == calls[indexes[done]].result }

    results.add(position, calls[index].result)
    columns.add(calls[index])
  }

  fields = columns.fields()
  prove every field: Field {
    fields.has(field) == any call in calls { call.value_of(field) is not none }
  }

  var common_labels = Map<Field, Labels>()
  for field in fields {
    invariant every each, labels in common_labels { columns.are_labels_of(labels, [each]) }

    if is_common(columns.count(field), calls.size) {
      common_labels[field] = columns.labels([field])
    }
  }

  input_fields = fields.filter(field => field is not :key(_))
  proof input_fields_make_the_inputs(calls, input_fields)
  prove every a, first in indexes {
    every b, second in indexes {
      columns.agree(input_fields, a, b) == joins(input_fields, calls[first], calls[second])
    }
  }

  purged_parts = named_among(fields, purges)
  prove are_purged_parts(calls, purges, purged_parts)
  spans = find_spans(
    calls,
    indexes,
    times,
    purges,
    proof_only(purged_parts),
    columns.labels(purged_parts),
  )
  Recording {
    calls,
    lifetime,
    purges,
    purged_parts,
    spans: spans.labels,
    next_purges: spans.next_purges,
    times,
    indexes,
    key_parts: fields.filter(field => field is :key(_)),
    results: results.labels(calls.size),
    inputs: columns.labels(input_fields),
    input_fields,
    columns,
    common_labels,
  }
}

pub spec fn Recording.policy(self) -> Policy { Policy { lifetime: @lifetime, purges: @purges } }

// The calls at these positions agree on the parts that purges name, with no purge between them.
pub spec fn Recording.share_a_span(self, a: Int, b: Int) -> Bool {
  0 <= a < @calls.size and 0 <= b < @calls.size and @spans.of[a] == @spans.of[b]
}

// The calls at these positions are in one span, and would share a key made of these fields.
pub spec fn Recording.joins_in_span(self, fields: [Field], a: Int, b: Int) -> Bool {
  @share_a_span(a, b) and joins(fields, @calls[@indexes[a]], @calls[@indexes[b]])
}

pub spec fn Recording.agree(self, field: Field, a: Int, b: Int) -> Bool {
  0 <= a < @calls.size
    and 0 <= b < @calls.size
    and @calls[@indexes[a]].value_of(field) == @calls[@indexes[b]].value_of(field)
}

// The calls at these positions have different results, less than a lifetime apart. So they conflict
// unless a purge comes between them, which it can't within a span.
pub spec fn Recording.conflict_unless_purged(self, a: Int, b: Int) -> Bool {
  0 <= a < @calls.size
    and 0 <= b < @calls.size
    and @results.of[a] != @results.of[b]
    and @times[a] - @times[b] < @lifetime
    and @times[b] - @times[a] < @lifetime
}

// They conflict in the full sense of `are_in_conflict`, since no purge comes between them.
pub spec fn Recording.conflict_despite_purges(self, a: Int, b: Int) -> Bool {
  @conflict_unless_purged(a, b)
    and not is_purged_between(@purges, @calls[@indexes[a]], @calls[@indexes[b]])
    and not is_purged_between(@purges, @calls[@indexes[b]], @calls[@indexes[a]])
}

pub spec fn Recording.is_safe(self, fields: [Field]) -> Bool {
  every a in 0..@calls.size {
    every b in 0..@calls.size {
      not (@conflict_unless_purged(a, b) and @joins_in_span(fields, a, b))
    }
  }
}

pub proof fn Recording.safe_by_position(self, fields: [Field]) {
  claim if has_all(fields, @purged_parts) { @is_safe(fields) == is_safe(@calls, fields, @policy()) }

  @conflicts_by_position()
  prove every a, first in @indexes {
    every b, second in @indexes {
      if has_all(fields, @purged_parts) {
        (@conflict_unless_purged(a, b) and @joins_in_span(fields, a, b))
          == (joins(fields, @calls[first], @calls[second])
            and are_in_conflict(@calls[first], @calls[second], @policy()))
      }
    }
  }
}

pub spec fn Recording.is_in_time_order(self, positions: [Size]) -> Bool {
  every b in 0..positions.size {
    positions[b] < @calls.size and every a in 0..b { positions[a] < positions[b] }
  }
}

pub spec fn Recording.are_labels_of(self, labels: Labels, fields: [Field]) -> Bool {
  labels.of.size == @calls.size and every a in 0..@calls.size {
    every b in 0..@calls.size {
      (labels.of[a] == labels.of[b]) == @joins_in_span(fields, a, b)
    }
  }
}

// The same, but the numbers needn't count up from 0.
internal spec fn Recording.are_numbers_for(self, labels: [Size], key: [Field]) -> Bool {
  labels.size == @calls.size and every a in 0..@calls.size {
    every b in 0..@calls.size { (labels[a] == labels[b]) == @joins_in_span(key, a, b) }
  }
}

pub spec fn Recording.are_groups_of(self, groups: Groups, fields: [Field]) -> Bool {
  groups.item_count == @calls.size and every a in 0..@calls.size {
    every b in 0..@calls.size { groups.joins(a, b) == @joins_in_span(fields, a, b) }
  }
}

// Gives two calls the same label if they agree on all of these fields, whatever their spans.
pub fn Recording.labels_across_purges(self, fields: [Field]) -> Labels {
  claim result.of.size == @calls.size and every a, first in @indexes {
    every b, second in @indexes {
      (result.of[a] == result.of[b]) == joins(fields, @calls[first], @calls[second])
    }
  }

  @columns.labels(fields)
}

// Gives two calls the same label if they're in one span, and agree on all of these fields.
pub fn Recording.labels_in_spans(self, fields: [Field]) -> Labels {
  claim @are_labels_of(result, fields)

  proof @spans_end_at_purges()
  if @spans.count <= 1 { return @columns.labels(fields) }
  @columns.split(copy @spans.of, @spans.count, without(fields, @purged_parts))
}

// The calls in each span that would share a key made of these fields.
pub fn Recording.groups_in_spans(self, fields: [Field]) -> Groups {
  claim @are_groups_of(result, fields)

  @split_by_common(Groups(@labels_in_spans(fields.filter(field => @is_rare(field)))), fields)
}

pub fn Recording.split_by_all(self, groups: Groups, fields: [Field]) -> Groups {
  require groups.item_count == @calls.size
  claim result.item_count == @calls.size and every a in 0..@calls.size {
    every b in 0..@calls.size {
      result.joins(a, b) == (groups.joins(a, b) and every field in fields { @agree(field, a, b) })
    }
  }

  rare = fields.filter(field => @is_rare(field))
  @split_by_common(
    if rare.is_empty() { groups } else { groups.split(@columns.labels(rare)) },
    fields,
  )
}

fn Recording.split_by_common(self, take start: Groups, fields: [Field]) -> Groups {
  proved require start.item_count == @calls.size
  spec given = old start
  claim result.item_count == @calls.size and every a in 0..@calls.size {
    every b in 0..@calls.size {
      result.joins(a, b)
        == (given.joins(a, b) and every field in fields { @is_rare(field) or @agree(field, a, b) })
    }
  }

  var groups = start
  for at, field in fields {
    invariant groups.item_count == @calls.size
    invariant every a in 0..@calls.size {
      every b in 0..@calls.size {
        groups.joins(a, b)
          == (given.joins(a, b)
            and every done in fields[..at] { @is_rare(done) or @agree(done, a, b) })
      }
    }

    if @common_labels.get(field) is some(labels) { groups = groups.split(labels) }
  }

  groups
}

// Takes the labels of a key, and returns those of the key with one more field.
internal fn Recording.split_labels(
  self,
  labels: Labels,
  key: ProofOnly<List<Field>>,
  field: Field,
) -> Labels {
  proved require @are_labels_of(labels, key)
  claim @are_labels_of(result, key + [field])

  @columns.split(copy labels.of, labels.count, [field])
}

// The same in place, with no pass over the recording. Takes a bound on the labels, and returns the
// new one.
internal fn Recording.refine_labels(
  self,
  edit labels: List<Size>,
  bound: Size,
  key: ProofOnly<List<Field>>,
  field: Field,
) -> Size {
  proved require @are_numbers_for(labels, key) and every label in labels { label < bound }
  claim @are_numbers_for(labels, key + [field]) and every label in labels { label < result }

  @columns.refine(edit labels, bound, field)
}

pub fn Recording.split(self, groups: Groups, field: Field) -> Groups {
  require groups.item_count == @calls.size
  claim result.item_count == @calls.size and every a in 0..@calls.size {
    every b in 0..@calls.size {
      result.joins(a, b) == (groups.joins(a, b) and @agree(field, a, b))
    }
  }

  if @common_labels.get(field) is some(labels) { return groups.split(labels) }
  groups.split(@columns.labels([field]))
}

pub spec fn Recording.are_alike(self, first: Field, second: Field) -> Bool {
  every a in 0..@calls.size {
    every b in 0..@calls.size { @agree(first, a, b) == @agree(second, a, b) }
  }
}

// Whether the same calls have both fields, and agree on one exactly when they agree on the other.
pub fn Recording.are_twins(self, first: Field, second: Field) -> Bool {
  claim if result { @are_alike(first, second) }

  @columns.are_twins(first, second)
}

// A number that twins share, and other fields seldom do.
pub fn Recording.digest(self, field: Field) -> u64 { @columns.digest(field) }

internal fn Recording.call_at(self, position: Size) -> read Call {
  proved require position < @calls.size

  @calls[@indexes[position]]
}

pub fn Recording.gap(self, earlier: Size, later: Size) -> Duration {
  require earlier < @calls.size, later < @calls.size

  @times[later] - @times[earlier]
}

pub fn Recording.is_within_lifetime(self, earlier: Size, later: Size) -> Bool {
  require earlier < @calls.size, later < @calls.size

  @gap(earlier, later) < @lifetime
}

// Whether a purge that covers the earlier call comes between the two.
pub fn Recording.is_purged(self, earlier: Size, later: Size) -> Bool {
  require earlier < @calls.size, later < @calls.size
  claim result == is_purged_between(@purges, @calls[@indexes[earlier]], @calls[@indexes[later]])

  @next_purges[earlier] is some(next) and @purges[next].at <= @times[later]
}

pub fn Recording.results_differ(self, earlier: Size, later: Size) -> Bool {
  require earlier < @calls.size, later < @calls.size

  @results.of[earlier] != @results.of[later]
}
