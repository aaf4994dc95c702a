// A recording with its values replaced by numbers, so that many keys can be tried on it quickly.
//
// A call's *index* is its place in the caller's list, and its *position* is its place in time
// order. Labels, groups and pairs hold positions until they're reported.

import ./call { Call, Field, Lifetime, time_order }
import ./columns { Column, Columns }
import ./groups { Groups }
import ./hits { Timeline, counts_the_hits }
import ./labels { Labels }
import ./replay { Pair }
import ./rules {
  are_in_conflict, are_input_fields, are_key_parts, has_all, is_safe, have_same_inputs,
  input_fields_make_the_inputs, joins, recorded_hits,
}

pub type Recording {
  pub readonly calls: [Call],
  pub readonly lifetime: Lifetime,
  // The index of the call at each position.
  pub readonly indexes: List<Size>,
  // The parts of the current key, by name.
  pub readonly key_parts: List<Field>,
  // The inputs and context that any call has.
  pub readonly input_fields: List<Field>,
  pub readonly results: Labels,
  // Calls with identical inputs and context have the same label.
  pub readonly inputs: Labels,
  times: List<Moment>,
  columns: Columns,
  // The labels of each field that many calls have, since the search asks for them over and over.
  common_labels: Map<Field, Labels>,
}
  claim @indexes.size == @calls.size and every index in @indexes { index < @calls.size }
  claim @times.size == @calls.size
    and @results.of.size == @calls.size
    and @inputs.of.size == @calls.size
  claim @columns.call_count == @calls.size
  claim @indexes == time_order(@calls)
  claim every position, index in @indexes { @times[position] == @calls[index].at }
  claim every later in 0..@times.size {
    every earlier in 0..later {
      @times[earlier] <= @times[later] and @indexes[earlier] != @indexes[later]
    }
  }
  claim every index in 0..@calls.size { @indexes.has(index) }
  claim holds_values(@columns, @calls, @indexes)
  claim are_key_parts(@calls, @key_parts) and are_input_fields(@calls, @input_fields)
  claim every a, first in @indexes {
    every b, second in @indexes {
      (@results.of[a] == @results.of[b]) == (@calls[first].result == @calls[second].result)
    }
  }
  claim every a, first in @indexes {
    every b, second in @indexes {
      (@inputs.of[a] == @inputs.of[b]) == have_same_inputs(@calls[first], @calls[second])
    }
  }
  claim every field, labels in @common_labels { @columns.are_labels_of(labels, [field]) }

spec fn holds_values(columns: Columns, calls: [Call], indexes: [Size]) -> Bool {
  every position, index in indexes {
    index < calls.size and every field: Field {
      columns.text_at(position, field) == calls[index].value_of(field)
    }
  }
}

pub fn Recording.new(calls: [Call], lifetime: Lifetime) -> Recording {
  claim never panics
  claim identical(result.calls, calls) and result.lifetime == lifetime

  indexes = time_order(calls)
  times = indexes.map(index => calls[index].at)
  var columns = Columns(), results = Column()
  for position, index in indexes {
    invariant columns.call_count == position and results.end() == position
    invariant holds_values(columns, calls, indexes[..position])
    invariant every done in 0..position { results.text_at(done) == calls[indexes[done]].result }

    results.add(position, calls[index].result)
    columns.add(calls[index])
  }

  fields = columns.fields()
  prove every field: Field {
    fields.has(field) == any call in calls { call.value_of(field) is not none }
  }

  var common_labels = Map<Field, Labels>()
  for field in fields {
    invariant every each, labels in common_labels { columns.are_labels_of(labels, [each]) }

    if columns.count(field) * 8 >= calls.size { common_labels[field] = columns.labels([field]) }
  }

  input_fields = fields.filter(field => field is not :key(_))
  proof input_fields_make_the_inputs(calls, input_fields)
  prove every a, first in indexes {
    every b, second in indexes {
      columns.agree(input_fields, a, b) == joins(input_fields, calls[first], calls[second])
    }
  }

  Recording {
    calls,
    lifetime,
    times,
    indexes,
    key_parts: fields.filter(field => field is :key(_)),
    results: results.labels(calls.size),
    inputs: columns.labels(input_fields),
    input_fields,
    columns,
    common_labels,
  }
}

// The calls at these positions would share a key made of these fields.
pub spec fn Recording.joins(self, fields: [Field], a: Int, b: Int) -> Bool {
  0 <= a < @calls.size
    and 0 <= b < @calls.size
    and joins(fields, @calls[@indexes[a]], @calls[@indexes[b]])
}

pub spec fn Recording.agree(self, field: Field, a: Int, b: Int) -> Bool {
  0 <= a < @calls.size
    and 0 <= b < @calls.size
    and @calls[@indexes[a]].value_of(field) == @calls[@indexes[b]].value_of(field)
}

// The calls at these positions have different results, less than a lifetime apart.
pub spec fn Recording.conflict(self, a: Int, b: Int) -> Bool {
  0 <= a < @calls.size
    and 0 <= b < @calls.size
    and @results.of[a] != @results.of[b]
    and @times[a] - @times[b] < @lifetime
    and @times[b] - @times[a] < @lifetime
}

pub spec fn Recording.is_safe(self, fields: [Field]) -> Bool {
  every a in 0..@calls.size {
    every b in 0..@calls.size { not (@conflict(a, b) and @joins(fields, a, b)) }
  }
}

pub proof fn Recording.safe_by_position(self, fields: [Field]) {
  claim @is_safe(fields) == is_safe(@calls, fields, @lifetime)
}

pub spec fn Recording.is_in_time_order(self, positions: [Size]) -> Bool {
  every b in 0..positions.size {
    positions[b] < @calls.size and every a in 0..b { positions[a] < positions[b] }
  }
}

pub spec fn Recording.are_labels_of(self, labels: Labels, fields: [Field]) -> Bool {
  labels.of.size == @calls.size and every a in 0..@calls.size {
    every b in 0..@calls.size { (labels.of[a] == labels.of[b]) == @joins(fields, a, b) }
  }
}

pub spec fn Recording.are_groups_of(self, groups: Groups, fields: [Field]) -> Bool {
  groups.item_count == @calls.size and every a in 0..@calls.size {
    every b in 0..@calls.size { groups.joins(a, b) == @joins(fields, a, b) }
  }
}

// Gives two calls the same label if they agree on all of these fields.
pub fn Recording.labels(self, fields: [Field]) -> Labels {
  claim @are_labels_of(result, fields)

  @columns.labels(fields)
}

// The calls that would share a key made of these fields.
pub fn Recording.groups(self, fields: [Field]) -> Groups {
  claim @are_groups_of(result, fields)

  rare = fields.filter(field => not @common_labels.has(field))
  var groups = Groups(@columns.labels(rare))
  for at, field in fields {
    invariant groups.item_count == @calls.size
    invariant every a in 0..@calls.size {
      every b in 0..@calls.size {
        groups.joins(a, b) == (@columns.agree(rare, a, b) and @columns.agree(fields[..at], a, b))
      }
    }

    if @common_labels.get(field) is some(labels) { groups = groups.split(labels) }
  }

  groups
}

pub fn Recording.split(self, groups: Groups, field: Field) -> Groups {
  require groups.item_count == @calls.size
  claim result.item_count == @calls.size and every a in 0..@calls.size {
    every b in 0..@calls.size {
      result.joins(a, b) == (groups.joins(a, b) and @joins([field], a, b))
    }
  }

  if @common_labels.get(field) is some(labels) { return groups.split(labels) }
  groups.split(@labels([field]))
}

pub spec fn Recording.are_alike(self, first: Field, second: Field) -> Bool {
  every a in 0..@calls.size {
    every b in 0..@calls.size { @agree(first, a, b) == @agree(second, a, b) }
  }
}

// Whether the same calls have both fields, and agree on one exactly when they agree on the other.
pub fn Recording.are_twins(self, first: Field, second: Field) -> Bool {
  claim if result { @are_alike(first, second) }

  @columns.are_twins(first, second)
}

internal fn Recording.call_at(self, position: Size) -> read Call {
  proved require position < @calls.size

  @calls[@indexes[position]]
}

pub fn Recording.gap(self, earlier: Size, later: Size) -> Duration {
  require earlier < @calls.size, later < @calls.size

  @times[later] - @times[earlier]
}

pub fn Recording.is_within_lifetime(self, earlier: Size, later: Size) -> Bool {
  require earlier < @calls.size, later < @calls.size

  @gap(earlier, later) < @lifetime
}

pub fn Recording.results_differ(self, earlier: Size, later: Size) -> Bool {
  require earlier < @calls.size, later < @calls.size

  @results.of[earlier] != @results.of[later]
}

pub spec fn Recording.timeline(self) -> Timeline { Timeline { times: @times, lifetime: @lifetime } }

// The hits of a cache whose keys are made of these fields.
pub spec fn Recording.hits_with(self, fields: [Field]) -> Int {
  recorded_hits(@calls, fields, @lifetime)
}

// Returns the hits of a cache that has one entry for each group.
pub fn Recording.hits(self, groups: Groups) -> Size {
  require groups.item_count == @calls.size
  claim result == @timeline().hits(groups.classes)

  spec sources = @timeline().sources(groups.classes)
  spec var counted = range_list(0, @calls.size).map(_ => false)
  var hits: Size = 0
  for number in 0..groups.count() {
    invariant counted.size == @calls.size and hits == counted.count(each => each)
    invariant every position, is_counted in counted {
      is_counted
        == (sources[position] != position
          and any done in 0..number { groups.group(done).has(position) })
    }

    spec before = counted
    group = groups.at(number)
    var stored = group[0]
    for at in 1..group.size {
      invariant counted.size == @calls.size and hits == counted.count(each => each)
      invariant stored == sources[group[at - 1]]
      invariant every position, is_counted in counted {
        is_counted
          == (before[position] or (sources[position] != position and group[..at].has(position)))
      }

      position = group[at]
      prove sources[position]
          == if @is_within_lifetime(stored, position) { stored } else { position } by {
        prove group.has(sources[position])
      }

      if @is_within_lifetime(stored, position) {
        prove not counted[position]
        spec counted = counted.with_item_at(position, true)
        hits += 1
      } else {
        stored = position
      }
    }
  }

  prove every position, is_counted in counted { is_counted == (sources[position] != position) } by {
    groups.share_a_group(position, sources[position])
  }

  proof counts_the_hits(counted, sources, counted.size)
  hits
}

pub proof fn Recording.hits_are_exact(self, groups: Groups, fields: [Field]) {
  require @are_groups_of(groups, fields)
  claim @timeline().hits(groups.classes) == @hits_with(fields)

  @classes_give_the_hits(groups.classes, fields)
}

pub proof fn Recording.finer_key_earns_no_more(self, fine: [Field], coarse: [Field]) {
  require every a in 0..@calls.size {
    every b in 0..@calls.size { not @joins(fine, a, b) or @joins(coarse, a, b) }
  }

  claim @hits_with(fine) <= @hits_with(coarse)

  // Each key's hits are those of its classes, and the classes can be compared.
  @classes_give_the_hits(@classes(fine), fine)
  @classes_give_the_hits(@classes(coarse), coarse)
  @timeline().finer_earns_no_more(@classes(fine), @classes(coarse))
}

pub proof fn Recording.finer_groups_earn_no_more(self, groups: Groups, key: [Field]) {
  require groups.item_count == @calls.size
  require every a in 0..@calls.size {
    every b in 0..@calls.size { not groups.joins(a, b) or @joins(key, a, b) }
  }

  claim @timeline().hits(groups.classes) <= @hits_with(key)

  @classes_give_the_hits(@classes(key), key)
  @timeline().finer_earns_no_more(groups.classes, @classes(key))
}

// The groups may split the calls that the key joins, but only where those are a lifetime apart.
pub proof fn Recording.coarser_groups_earn_no_less(self, groups: Groups, key: [Field]) {
  require groups.item_count == @calls.size
  require every b in 0..@calls.size {
    every a in 0..b {
      if @joins(key, a, b) and @is_within_lifetime(a, b) { groups.joins(a, b) }
    }
  }

  claim @hits_with(key) <= @timeline().hits(groups.classes)

  @classes_give_the_hits(@classes(key), key)
  @timeline().finer_earns_no_more(@classes(key), groups.classes)
}

pub proof fn Recording.more_fields_earn_no_more(self, more: [Field], fewer: [Field]) {
  require has_all(more, fewer)
  claim @hits_with(more) <= @hits_with(fewer)

  @finer_key_earns_no_more(more, fewer)
}

spec fn Recording.are_classes_of(self, classes: [Int], fields: [Field]) -> Bool {
  classes.size == @calls.size and every a in 0..@calls.size {
    every b in 0..@calls.size { (classes[a] == classes[b]) == @joins(fields, a, b) }
  }
}

// Numbers each call by the first one that shares its key.
spec fn Recording.classes(self, fields: [Field]) -> [Int] {
  opaque

  claim @are_classes_of(result, fields)

  positions = range_list(0, @calls.size)
  positions.map(a => positions.find_where(b => @joins(fields, a, b)) else a)
}

proof fn Recording.classes_give_the_hits(self, classes: [Int], fields: [Field]) {
  require @are_classes_of(classes, fields)
  claim @timeline().hits(classes) == @hits_with(fields)

  @timeline().matches_the_cache(classes, @calls, @indexes, fields, @calls.size)
}

// Returns the neighbors in each group that have different results.
pub fn Recording.changes(self, groups: Groups) -> List<Pair> {
  require groups.item_count == @calls.size
  claim every pair in result { @is_change(groups, pair.earlier, pair.later) }
  claim every a in 0..@calls.size {
    every b in 0..@calls.size {
      if @is_change(groups, a, b) { has_pair_between(result, groups, a, b) }
    }
  }

  var pairs = List<Pair>()
  for number in 0..groups.count() {
    invariant every pair in pairs { @is_change(groups, pair.earlier, pair.later) }
    invariant every done in 0..number {
      every a in groups.group(done) {
        every b in groups.group(done) {
          if @is_change(groups, a, b) { has_pair_between(pairs, groups, a, b) }
        }
      }
    }

    spec before = pairs
    group = groups.at(number)
    for at in 1..group.size {
      invariant before.is_prefix_of(pairs)
      invariant every b in 0..at {
        every a in 0..b {
          if @results_differ(group[a], group[b]) {
            has_pair_between(pairs, groups, group[a], group[b])
          }
        }
      }

      (earlier, later) = (group[at - 1], group[at])
      if @results_differ(earlier, later) { pairs.push(Pair { earlier, later }) }
    }
  }

  prove every a in 0..@calls.size {
    every b in 0..@calls.size {
      if @is_change(groups, a, b) { has_pair_between(pairs, groups, a, b) }
    }
  } by {
    groups.share_a_group(a, b)
  }

  pairs
}

pub spec fn Recording.is_change(self, groups: Groups, earlier: Int, later: Int) -> Bool {
  0 <= earlier < later < @calls.size
    and groups.joins(earlier, later)
    and @results.of[earlier] != @results.of[later]
}

pub spec fn has_pair_between(pairs: [Pair], groups: Groups, a: Int, b: Int) -> Bool {
  any pair in pairs {
    a <= pair.earlier and pair.later <= b and groups.joins(pair.later, a)
  }
}

pub fn Recording.joins_a_conflict(self, fields: [Field]) -> Bool {
  claim result == not @is_safe(fields)

  not @separable_conflicts(@groups(fields), @results).is_empty()
}

// The two calls share a group and conflict within the lifetime, and the labels would keep them
// apart.
pub spec fn Recording.is_separable(self, groups: Groups, labels: Labels, a: Int, b: Int) -> Bool {
  groups.joins(a, b) and @labels_split_conflict(labels, a, b)
}

spec fn Recording.labels_split_conflict(self, labels: Labels, a: Int, b: Int) -> Bool {
  @conflict(a, b) and labels.of.get(a) != labels.of.get(b)
}

// Doesn't list every separable pair, but has one from each group that has any.
pub fn Recording.separable_conflicts(self, groups: Groups, labels: Labels) -> List<Pair> {
  require groups.item_count == @calls.size, labels.of.size == @calls.size
  claim every pair in result {
    pair.earlier < pair.later and @is_separable(groups, labels, pair.earlier, pair.later)
  }

  claim every a in 0..@calls.size {
    every b in 0..@calls.size {
      if @is_separable(groups, labels, a, b) {
        any pair in result { groups.joins(pair.later, a) }
      }
    }
  }

  var pairs = List<Pair>()
  for number in 0..groups.count() {
    invariant every pair in pairs {
      pair.earlier < pair.later and @is_separable(groups, labels, pair.earlier, pair.later)
    }

    invariant every done in 0..number {
      @has_none_separable(groups.group(done), labels)
        or any pair in pairs { groups.group(done).has(pair.later) }
    }

    spec first = pairs.size
    @add_separable_conflicts(groups.at(number), labels, edit pairs)
    prove if pairs.size > first { groups.group(number).has(pairs[first].later) }
  }

  prove every a in 0..@calls.size {
    every b in 0..@calls.size {
      if @is_separable(groups, labels, a, b) {
        any pair in pairs { groups.joins(pair.later, a) }
      }
    }
  } by {
    groups.share_a_group(a, b)
  }

  pairs
}

fn Recording.add_separable_conflicts(self, group: [Size], labels: Labels, edit pairs: List<Pair>) {
  proved require @is_in_time_order(group) and group.size > 0 and labels.of.size == @calls.size
  spec first = (old pairs).size
  claim (old pairs).is_prefix_of(pairs)
  claim every at in first..pairs.size { @is_separable_in(group, labels, pairs[at]) }
  claim if pairs.size == first { @has_none_separable(group, labels) }

  // Until a group's first such pair, the calls of the last lifetime all have one result or all have
  // one label. So if any of them pairs with the next call, then so does the previous call, or the
  // last one before it with another result, or the last one with another label.
  var other_result = group[0], other_label = group[0]
  for at in 1..group.size {
    invariant every new in first..pairs.size { @is_separable_in(group, labels, pairs[new]) }
    invariant is_last_unlike(group[..at], @results, other_result)
    invariant is_last_unlike(group[..at], labels, other_label)
    invariant if pairs.size == first {
      every b in 0..at {
        every a in 0..b { not @labels_split_conflict(labels, group[a], group[b]) }
      }
    }

    (previous, later) = (group[at - 1], group[at])
    partner = [previous, other_result, other_label].first_where(earlier => {
      @results_differ(earlier, later)
        and labels.of[earlier] != labels.of[later]
        and @is_within_lifetime(earlier, later)
    })

    if partner is some(earlier) { pairs.push(Pair { earlier, later }) }
    if @results_differ(previous, later) { other_result = previous }
    if labels.of[previous] != labels.of[later] { other_label = previous }
  }
}

spec fn Recording.is_separable_in(self, group: [Size], labels: Labels, pair: Pair) -> Bool {
  group.has(pair.earlier)
    and group.has(pair.later)
    and pair.earlier < pair.later
    and @labels_split_conflict(labels, pair.earlier, pair.later)
}

spec fn Recording.has_none_separable(self, group: [Size], labels: Labels) -> Bool {
  every a in group {
    every b in group { not @labels_split_conflict(labels, a, b) }
  }
}

// If any member's label differs from the last member's, then `other` is the latest that does.
spec fn is_last_unlike(members: [Size], labels: Labels, other: Size) -> Bool {
  last = members.last() else return false
  members.has(other) and every member in members {
    if labels.of.get(member) != labels.of.get(last) {
      member <= other and labels.of.get(other) != labels.of.get(last)
    }
  }
}
