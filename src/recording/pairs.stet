// Finds the pairs of calls in a group that have different results.

part of recording

// Two calls, by their positions in time order.
pub data PositionPair { earlier: Size, later: Size }

// Returns the neighbors in each group that have different results.
pub fn Recording.changes(self, groups: Groups) -> List<PositionPair> {
  require groups.item_count == @calls.size
  claim every pair in result { @is_change(groups, pair.earlier, pair.later) }
  claim every a in 0..@calls.size {
    every b in 0..@calls.size {
      if @is_change(groups, a, b) { has_pair_between(result, groups, a, b) }
    }
  }

  var pairs = List<PositionPair>()
  for number in 0..groups.count() {
    invariant every pair in pairs { @is_change(groups, pair.earlier, pair.later) }
    invariant every done in 0..number {
      every a in groups.group(done) {
        every b in groups.group(done) {
          if @is_change(groups, a, b) { has_pair_between(pairs, groups, a, b) }
        }
      }
    }

    spec before = pairs
    group = groups.at(number)
    for at in 1..group.size {
      invariant before.is_prefix_of(pairs)
      invariant every b in 0..at {
        every a in 0..b {
          if @results_differ(group[a], group[b]) {
            has_pair_between(pairs, groups, group[a], group[b])
          }
        }
      }

      (earlier, later) = (group[at - 1], group[at])
      if @results_differ(earlier, later) { pairs.push(PositionPair { earlier, later }) }
    }
  }

  prove every a in 0..@calls.size {
    every b in 0..@calls.size {
      if @is_change(groups, a, b) { has_pair_between(pairs, groups, a, b) }
    }
  } by {
    groups.share_a_group(a, b)
  }

  pairs
}

pub spec fn Recording.is_change(self, groups: Groups, earlier: Int, later: Int) -> Bool {
  0 <= earlier < later < @calls.size
    and groups.joins(earlier, later)
    and @results.of[earlier] != @results.of[later]
}

pub spec fn has_pair_between(pairs: [PositionPair], groups: Groups, a: Int, b: Int) -> Bool {
  any pair in pairs {
    a <= pair.earlier and pair.later <= b and groups.joins(pair.later, a)
  }
}

pub fn Recording.joins_a_conflict(self, fields: [Field]) -> Bool {
  claim result == not @is_safe(fields)

  not @separable_conflicts(@groups_in_spans(fields), @results).is_empty()
}

// The two calls share a group and conflict within the lifetime, and the labels would keep them
// apart.
pub spec fn Recording.is_separable(self, groups: Groups, labels: Labels, a: Int, b: Int) -> Bool {
  groups.joins(a, b) and @labels_split_conflict(labels, a, b)
}

spec fn Recording.labels_split_conflict(self, labels: Labels, a: Int, b: Int) -> Bool {
  @conflict_unless_purged(a, b) and labels.of.get(a) != labels.of.get(b)
}

// Doesn't list every separable pair, but has one from each group that has any.
pub fn Recording.separable_conflicts(self, groups: Groups, labels: Labels) -> List<PositionPair> {
  require groups.item_count == @calls.size, labels.of.size == @calls.size
  claim every pair in result {
    pair.earlier < pair.later and @is_separable(groups, labels, pair.earlier, pair.later)
  }

  claim every a in 0..@calls.size {
    every b in 0..@calls.size {
      if @is_separable(groups, labels, a, b) {
        any pair in result { groups.joins(pair.later, a) }
      }
    }
  }

  var pairs = List<PositionPair>()
  for number in 0..groups.count() {
    invariant every pair in pairs {
      pair.earlier < pair.later and @is_separable(groups, labels, pair.earlier, pair.later)
    }

    invariant every done in 0..number {
      @has_none_separable(groups.group(done), labels)
        or any pair in pairs { groups.group(done).has(pair.later) }
    }

    spec first = pairs.size
    @add_separable_conflicts(groups.at(number), labels, edit pairs)
    prove if pairs.size > first { groups.group(number).has(pairs[first].later) }
  }

  prove every a in 0..@calls.size {
    every b in 0..@calls.size {
      if @is_separable(groups, labels, a, b) {
        any pair in pairs { groups.joins(pair.later, a) }
      }
    }
  } by {
    groups.share_a_group(a, b)
  }

  pairs
}

fn Recording.add_separable_conflicts(
  self,
  group: [Size],
  labels: Labels,
  edit pairs: List<PositionPair>,
) {
  proved require @is_in_time_order(group) and group.size > 0 and labels.of.size == @calls.size
  spec first = (old pairs).size
  claim (old pairs).is_prefix_of(pairs)
  claim every at in first..pairs.size { @is_separable_in(group, labels, pairs[at]) }
  claim if pairs.size == first { @has_none_separable(group, labels) }

  // Until a group's first such pair, the calls of the last lifetime all have one result or all have
  // one label. So if any of them pairs with the next call, then so does the previous call, or the
  // last one before it with another result, or the last one with another label.
  var other_result = group[0], other_label = group[0]
  for at in 1..group.size {
    invariant every new in first..pairs.size { @is_separable_in(group, labels, pairs[new]) }
    invariant is_last_unlike(group[..at], @results, other_result)
    invariant is_last_unlike(group[..at], labels, other_label)
    invariant if pairs.size == first {
      every b in 0..at {
        every a in 0..b { not @labels_split_conflict(labels, group[a], group[b]) }
      }
    }

    (previous, later) = (group[at - 1], group[at])
    partner = [previous, other_result, other_label].first_where(earlier => {
      @results_differ(earlier, later)
        and labels.of[earlier] != labels.of[later]
        and @is_within_lifetime(earlier, later)
    })

    if partner is some(earlier) { pairs.push(PositionPair { earlier, later }) }
    if @results_differ(previous, later) { other_result = previous }
    if labels.of[previous] != labels.of[later] { other_label = previous }
  }
}

spec fn Recording.is_separable_in(self, group: [Size], labels: Labels, pair: PositionPair) -> Bool {
  group.has(pair.earlier)
    and group.has(pair.later)
    and pair.earlier < pair.later
    and @labels_split_conflict(labels, pair.earlier, pair.later)
}

spec fn Recording.has_none_separable(self, group: [Size], labels: Labels) -> Bool {
  every a in group {
    every b in group { not @labels_split_conflict(labels, a, b) }
  }
}

// If any member's label differs from the last member's, then `other` is the latest that does.
spec fn is_last_unlike(members: [Size], labels: Labels, other: Size) -> Bool {
  last = members.last() else return false
  members.has(other) and every member in members {
    if labels.of.get(member) != labels.of.get(last) {
      member <= other and labels.of.get(other) != labels.of.get(last)
    }
  }
}
