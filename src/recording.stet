// A recording with its values replaced by numbers, so that many keys can be tried on it quickly.
//
// A call's *index* is its place in the caller's list, and its *position* is its place in time
// order. Labels, groups and pairs hold positions until they're reported.

import ./call { Call, Field, Lifetime, time_order }
import ./groups { Groups }
import ./labels { Labels }
import ./replay { Pair }

// Equal values of a field have the same number. Numbers count up in order of first use.
type Cell { position: Size, value: Size }

// Only the calls that have the field get a cell, since there may be many fields that few calls
// have.
type Column { cells: List<Cell> = [], numbers: Map<Text, Size> = Map() }

pub type Recording {
  pub readonly calls: [Call],
  pub readonly lifetime: Lifetime,
  // The index of the call at each position.
  pub readonly indexes: List<Size>,
  pub readonly results: Labels,
  // Calls with identical inputs and context have the same label.
  pub readonly inputs: Labels,
  times: List<Moment>,
  columns: Columns,
  // The labels of each field that many calls have, since the search asks for them over and over.
  common_labels: Map<Field, Labels>,
}

type Columns { call_count: Size, by_field: Map<Field, Column> }

pub fn Recording.new(calls: [Call], lifetime: Lifetime) -> Recording {
  claim identical(result.calls, calls) and result.lifetime == lifetime

  indexes = time_order(calls)
  var columns = Columns { call_count: calls.size, by_field: Map() }, results = Column {}
  for position, index in indexes {
    results.add(position, calls[index].result)
    calls[index].each_value((field, value) => {
      columns.by_field.get_or_insert(field, Column {}).add(position, value)
    })
  }

  var common_labels = Map<Field, Labels>()
  for field, column in columns.by_field {
    if column.cells.size * 8 >= calls.size { common_labels[field] = column.labels(calls.size) }
  }

  Recording {
    calls,
    lifetime,
    times: indexes.map(index => calls[index].at),
    indexes,
    results: results.labels(calls.size),
    inputs: columns.labels(columns.input_fields()),
    columns,
    common_labels,
  }
}

// The parts of the current key, by name.
pub fn Recording.key_parts(self) -> List<Field> {
  @columns.fields().filter(field => field is :key(_))
}

// The inputs and context that any call has.
pub fn Recording.input_fields(self) -> List<Field> { @columns.input_fields() }

// Gives two calls the same label if they agree on all of these fields.
pub fn Recording.labels(self, fields: [Field]) -> Labels { @columns.labels(fields) }

// The calls that would share a key made of these fields.
pub fn Recording.groups(self, fields: [Field]) -> Groups {
  var groups = Groups(@columns.labels(fields.filter(field => not @common_labels.has(field))))
  for field in fields {
    if @common_labels.get(field) is some(labels) { groups = groups.split(labels) }
  }

  groups
}

pub fn Recording.split(self, groups: Groups, field: Field) -> Groups {
  if @common_labels.get(field) is some(labels) { return groups.split(labels) }
  groups.split(@labels([field]))
}

// Whether the same calls have both fields, and agree on one exactly when they agree on the other.
pub fn Recording.are_twins(self, a: Field, b: Field) -> Bool {
  @columns.by_field[a].cells == @columns.by_field[b].cells
}

pub fn Recording.call_at(self, position: Size) -> read Call { @calls[@indexes[position]] }

pub fn Recording.gap(self, earlier: Size, later: Size) -> Duration {
  @times[later] - @times[earlier]
}

pub fn Recording.is_within_lifetime(self, earlier: Size, later: Size) -> Bool {
  @gap(earlier, later) < @lifetime
}

pub fn Recording.results_differ(self, earlier: Size, later: Size) -> Bool {
  @results.of[earlier] != @results.of[later]
}

// Returns the hits of a cache that has one entry for each group.
pub fn Recording.hits(self, groups: Groups) -> Size {
  var hits: Size = 0
  groups.each(group => {
    var stored = group[0]
    for position in group[1..] {
      if @is_within_lifetime(stored, position) { hits += 1 } else { stored = position }
    }
  })

  hits
}

// Returns pairs of calls that share a group and conflict within the lifetime, and that the labels
// would keep apart. It doesn't list every such pair, but has one from each group that has any.
pub fn Recording.separable_conflicts(self, groups: Groups, labels: Labels) -> List<Pair> {
  var pairs = List<Pair>()
  groups.each(group => {
    // Until a group's first such pair, the calls of the last lifetime all have one result or all
    // have one label. So if any of them pairs with the next call, then so does the previous call,
    // or the last one before it with another result, or the last one with another label.
    var other_result = group[0], other_label = group[0]
    for at in 1..group.size {
      (previous, later) = (group[at - 1], group[at])
      for earlier in [previous, other_result, other_label] {
        if @results_differ(earlier, later)
            and labels.of[earlier] != labels.of[later]
            and @is_within_lifetime(earlier, later) {
          pairs.push(Pair { earlier, later })
          break
        }
      }

      if @results_differ(previous, later) { other_result = previous }
      if labels.of[previous] != labels.of[later] { other_label = previous }
    }
  })

  pairs
}

fn Column.add(edit self, position: Size, value: Str) {
  @cells.push(Cell { position, value: @numbers.get_or_insert(value, @numbers.size) })
}

fn Column.labels(self, call_count: Size) -> Labels {
  missing: Size = @numbers.size
  var labels = List.filled(call_count, missing)
  for cell in @cells { labels[cell.position] = cell.value }

  Labels(labels, missing + 1)
}

fn Columns.fields(self) -> List<Field> { @by_field.keys().sorted_by(field => field.sort_key()) }

fn Columns.input_fields(self) -> List<Field> { @fields().filter(field => field is not :key(_)) }

fn Columns.labels(self, fields: [Field]) -> Labels {
  if fields is [field] { return @by_field[field].labels(@call_count) }

  // Each field gives new labels to the calls that have it, and the rest keep their old ones.
  var labels = List.filled(@call_count, Size(0)), bound: Size = 1
  for field in fields {
    var new_labels = Map<(Size, Size), Size>()
    for cell in @by_field[field].cells {
      edit label = labels[cell.position]
      label = new_labels.get_or_insert((label, cell.value), bound + new_labels.size)
    }

    bound += new_labels.size
  }

  Labels(labels, bound)
}
