// Stores the calls' values a field at a time, with a number in place of each text.

import ./call { Call, Field, in_order }
import ./labels { Labels }

// Equal values of a field have the same number. Numbers count up in order of first use.
type Cell { position: Size, value: Size }

// Only the calls that have the field get a cell, since there may be many fields that few calls
// have.
pub type Column {
  cells: List<Cell>,
  numbers: Map<Text, Size>,
  // The text at each position, up to the last that has one.
  texts: ProofOnly<List<Text?>>,
}
  claim are_numbered(@numbers, 0)
  claim every cell in @cells {
    cell.position < @texts.size
      and @texts[cell.position] is some(text)
      and @numbers.get(text) == cell.value
  }
  claim every position, text in @texts {
    text is none or any cell in @cells { cell.position == position }
  }
  claim every b in 0..@cells.size {
    every a in 0..b { @cells[a].position < @cells[b].position }
  }

// Each key has a number of its own, and the numbers start at `first`.
spec fn are_numbered<K: Key>(numbers: Map<K, Size>, first: Int) -> Bool {
  every a, a_number in numbers {
    first <= a_number < first + numbers.size
      and every b, b_number in numbers { a == b or a_number != b_number }
  }
}

pub fn Column.new() -> Column {
  claim result.end() == 0

  Column { cells: [], numbers: Map(), texts: proof_only([]) }
}

// No position from this one on has a value.
pub spec fn Column.end(self) -> Int { @texts.size }

pub spec fn Column.text_at(self, position: Int) -> Text? {
  if 0 <= position < @texts.size { @texts[position] } else { none }
}

internal fn Column.add(edit self, position: Size, value: Str) {
  proved require @end() <= position
  claim @end() == position + 1 and @text_at(position) == value
  claim every other in 0..position { @text_at(other) == (old self).text_at(other) }

  @cells.push(Cell { position, value: @numbers.get_or_insert(value, @numbers.size) })
  @texts = proof_only(range_list(0, position).map(other => (old self).text_at(other)) + [value])
}

internal fn Column.labels(self, call_count: Size) -> Labels {
  proved require @end() <= call_count
  claim result.of.size == call_count
  claim every a in 0..call_count {
    every b in 0..call_count {
      (result.of[a] == result.of[b]) == (@text_at(a) == @text_at(b))
    }
  }

  missing: Size = @numbers.size
  var labels = List.filled(call_count, missing)
  for at, cell in @cells {
    invariant every done in 0..at { labels[@cells[done].position] == @cells[done].value }
    invariant every position in 0..call_count {
      @text_at(position) is not none or labels[position] == missing
    }

    labels[cell.position] = cell.value
  }

  Labels(labels, missing + 1)
}

// Gives new labels to the calls that have this field, and the rest keep their old ones. Returns the
// new bound on the labels.
fn Column.refine(self, edit labels: List<Size>, bound: Size) -> Size {
  proved require @end() <= labels.size and every label in labels { label < bound }
  proved require bound <= 2 * labels.size + 1
  spec given = old labels
  claim never panics
  claim labels.size == given.size and every label in labels { label < result }
  claim every a in 0..labels.size {
    every b in 0..labels.size {
      (labels[a] == labels[b]) == (given[a] == given[b] and @text_at(a) == @text_at(b))
    }
  }

  var new_labels = Map<(Size, Size), Size>()
  for at, cell in @cells {
    invariant labels.size == given.size and are_numbered(new_labels, bound)
    invariant every done in 0..at {
      position = @cells[done].position
      new_labels.get((given[position], @cells[done].value)) == labels[position]
    }

    invariant every left in at..@cells.size {
      labels[@cells[left].position] == given[@cells[left].position]
    }

    invariant every position in 0..labels.size {
      @text_at(position) is not none or labels[position] == given[position]
    }

    edit label = labels[cell.position]
    label = new_labels.get_or_insert((label, cell.value), bound + new_labels.size)
  }

  bound + new_labels.size
}

pub type Columns { pub readonly call_count: Size, by_field: Map<Field, Column> }
  claim every _, column in @by_field {
    0 < column.end() <= @call_count and column.text_at(column.end() - 1) is not none
  }

pub fn Columns.new() -> Columns {
  claim result.call_count == 0

  Columns { call_count: 0, by_field: Map() }
}

pub spec fn Columns.text_at(self, position: Int, field: Field) -> Text? {
  if @by_field.get(field) is some(column) { column.text_at(position) } else { none }
}

pub spec fn Columns.agree(self, fields: [Field], a: Int, b: Int) -> Bool {
  every field in fields { @text_at(a, field) == @text_at(b, field) }
}

pub spec fn Columns.are_labels_of(self, labels: Labels, fields: [Field]) -> Bool {
  labels.of.size == @call_count and every a in 0..@call_count {
    every b in 0..@call_count { (labels.of[a] == labels.of[b]) == @agree(fields, a, b) }
  }
}

// Adds a call at the next position.
internal fn Columns.add(edit self, call: Call) {
  proved require @call_count < Size.max_items()
  spec before = old self
  claim @call_count == before.call_count + 1
  claim every field: Field { @text_at(before.call_count, field) == call.value_of(field) }
  claim every position in 0..before.call_count {
    every field: Field { @text_at(position, field) == before.text_at(position, field) }
  }

  position = @call_count
  @call_count = position + 1
  fields = call.fields()
  for at, field in fields {
    invariant @call_count == position + 1
    invariant every _, column in @by_field {
      0 < column.end() <= @call_count and column.text_at(column.end() - 1) is not none
    }

    invariant every done in 0..at {
      @text_at(position, fields[done]) == call.value_of(fields[done])
    }

    invariant every each, column in @by_field {
      column.end() <= position or any done in 0..at { fields[done] == each }
    }

    invariant every earlier in 0..position {
      every each: Field { @text_at(earlier, each) == before.text_at(earlier, each) }
    }

    if call.value_of(field) is some(value) {
      @by_field.get_or_insert(field, Column()).add(position, value)
    }
  }
}

// Every field that some call has.
pub fn Columns.fields(self) -> List<Field> {
  claim every field: Field {
    result.has(field) == any position in 0..@call_count { @text_at(position, field) is not none }
  }

  in_order(@by_field.keys())
}

// How many calls have the field.
pub fn Columns.count(self, field: Field) -> Size { @by_field.get(field)?.cells.size else 0 }

// Mixes the field's cells into one number.
pub fn Columns.digest(self, field: Field) -> u64 {
  column = @by_field.get(field) else return 0
  var digest: u64 = 0
  for cell in column.cells {
    for number in [cell.position, cell.value] {
      digest = (digest +% u64(number) +% 1) *% 0x100000001b3
    }
  }

  digest
}

// Gives two calls the same label if they agree on all of these fields.
pub fn Columns.labels(self, fields: [Field]) -> Labels {
  claim @are_labels_of(result, fields)

  if fields is [field] and @by_field.get(field) is some(column) {
    return column.labels(@call_count)
  }

  @split(List.filled(@call_count, 0), 1, fields)
}

// Takes labels that are all below a bound, and also keeps apart calls that disagree on any field.
internal fn Columns.split(
  self,
  take start: List<Size>,
  start_bound: Size,
  fields: [Field],
) -> Labels {
  proved require start.size == @call_count and every label in start { label < start_bound }
  spec given = old start
  claim result.of.size == @call_count and every a in 0..@call_count {
    every b in 0..@call_count {
      (result.of[a] == result.of[b]) == (given[a] == given[b] and @agree(fields, a, b))
    }
  }

  var labels = start, bound = start_bound
  for at, field in fields {
    invariant every a in 0..@call_count {
      every b in 0..@call_count {
        (labels[a] == labels[b]) == (given[a] == given[b] and @agree(fields[..at], a, b))
      }
    }

    bound = @refine(edit labels, bound, field)
  }

  Labels(labels, bound)
}

// Changes the labels so that they also keep apart calls that disagree on the field. Returns the new
// bound on them.
internal fn Columns.refine(self, edit labels: List<Size>, bound: Size, field: Field) -> Size {
  proved require labels.size == @call_count and every label in labels { label < bound }
  spec given = old labels
  claim labels.size == @call_count and every label in labels { label < result }
  claim every a in 0..@call_count {
    every b in 0..@call_count {
      (labels[a] == labels[b])
        == (given[a] == given[b] and @text_at(a, field) == @text_at(b, field))
    }
  }

  // All calls agree on a field that none has.
  column = @by_field.get(field) else return bound
  if bound <= 2 * @call_count { return column.refine(edit labels, bound) }

  // Most of the labels below the bound are out of use, so start from smaller ones.
  packed = Labels(labels, bound)
  labels = copy packed.of
  column.refine(edit labels, packed.count)
}

// Numbers the field's value at each position that has one.
pub fn Columns.values(self, field: Field) -> Map<Size, Size> {
  claim every position, _ in result { position < @call_count }
  claim every a in 0..@call_count {
    result.has(a) == (@text_at(a, field) is not none) and every b in 0..@call_count {
      (result.get(a) == result.get(b)) == (@text_at(a, field) == @text_at(b, field))
    }
  }

  column = @by_field.get(field) else return Map()
  Map.of(column.cells, cell => (cell.position, cell.value))
}

// Whether the same calls have both fields, and agree on one exactly when they agree on the other.
pub fn Columns.are_twins(self, first: Field, second: Field) -> Bool {
  claim if result {
    every a in 0..@call_count {
      every b in 0..@call_count {
        (@text_at(a, first) == @text_at(b, first)) == (@text_at(a, second) == @text_at(b, second))
      }
    }
  }

  @by_field.get(first) is some(a) and @by_field.get(second) is some(b) and a.cells == b.cells
}
