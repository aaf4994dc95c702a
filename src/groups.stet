// Sorts numbered items into groups, and splits the groups further without hashing.

import ./labels { Labels }
import ./runs { Runs, Scratch, with_label }

// Each group lists its members in ascending order. An item that's alone is left out, since a call
// that shares its key with no other can neither hit nor conflict.
pub type Groups {
  pub readonly item_count: Size,
  runs: Runs,
  // Two items belong together exactly when they have the same number here.
  pub readonly classes: ProofOnly<List<Int>>,
}
  claim @classes.size == @item_count
  claim are_classes(@runs, @classes)
  claim every item in 0..@item_count { is_covered(@runs, @classes, item) }

// Puts the items that have the same label in the same group.
pub fn Groups.new(labels: Labels) -> Groups {
  claim result.item_count == labels.of.size
  claim every a in 0..result.item_count {
    every b in 0..result.item_count { result.joins(a, b) == (labels.of[a] == labels.of[b]) }
  }

  Groups.one(labels.of.size).split(labels)
}

fn Groups.one(item_count: Size) -> Groups {
  claim result.item_count == item_count and every class in result.classes { class == 0 }

  runs = if item_count == 0 { Runs.empty() } else { Runs.all(item_count) }
  Groups { item_count, runs, classes: proof_only(range_list(0, item_count).map(_ => 0)) }
}

pub spec fn Groups.joins(self, a: Int, b: Int) -> Bool {
  0 <= a < @classes.size and 0 <= b < @classes.size and @classes[a] == @classes[b]
}

pub fn Groups.count(self) -> Size { @runs.count() }

pub fn Groups.at(self, number: Size) -> [Size] {
  require number < @count()
  claim result == @group(number)

  @runs.at(number)
}

pub spec fn Groups.group(self, number: Int) -> [Size] { @runs.run(number) }

pub proof fn Groups.share_a_group(self, a: Int, b: Int) {
  claim if a != b and @joins(a, b) {
    any number in 0..@count() { @group(number).has(a) and @group(number).has(b) }
  }
}

// Splits each group by label.
pub fn Groups.split(self, labels: Labels) -> Groups {
  require labels.of.size == @item_count
  claim result.item_count == @item_count
  claim every a in 0..@item_count {
    every b in 0..@item_count {
      result.joins(a, b) == (@joins(a, b) and labels.of[a] == labels.of[b])
    }
  }

  spec finer = refined(@classes, labels.of)
  var runs = Runs.empty(), scratch = Scratch(labels.count)
  for number in 0..@count() {
    invariant are_classes(runs, finer)
    invariant every made in 0..runs.count() {
      every left in number..@count() { not @joins(runs.run(made)[0], @group(left)[0]) }
    }

    invariant every done in 0..number {
      every item in @group(done) { is_covered(runs, finer, item) }
    }

    spec before = runs
    group = @at(number)
    added = runs.add_by_label(group, labels, edit scratch)

    prove every made in before.count()..runs.count() {
      label = added[made - before.count()]
      runs.run(made) == with_label(group, labels, label)
        and is_class(runs.run(made), finer)
        and group.has(runs.run(made)[0])
        and labels.of[runs.run(made)[0]] == label
    }

    prove every item in group { is_covered(runs, finer, item) } by {
      label_is_class(group, @classes, labels, finer, labels.of[item])
      prove with_label(group, labels, labels.of[item]).has(item)
    }
  }

  Groups { item_count: @item_count, runs, classes: proof_only(finer) }
}

// The run is all the items of one class, in ascending order.
spec fn is_class(run: [Size], classes: [Int]) -> Bool {
  run.size > 0
    and (every item in run { item < classes.size })
    and (every item in run { classes[item] == classes[run[0]] })
    and (every b in 0..run.size {
      every a in 0..b { run[a] < run[b] }
    })
    and every item in 0..classes.size { classes[item] != classes[run[0]] or run.has(item) }
}

// Each run is a different class.
spec fn are_classes(runs: Runs, classes: [Int]) -> Bool {
  (every number in 0..runs.count() { is_class(runs.run(number), classes) })
    and every b in 0..runs.count() {
      every a in 0..b { classes[runs.run(a)[0]] != classes[runs.run(b)[0]] }
    }
}

// The item is in a run, or else alone in its class.
spec fn is_covered(runs: Runs, classes: [Int], item: Size) -> Bool {
  item < classes.size
    and ((any number in 0..runs.count() { runs.run(number).has(item) })
      or every other in 0..classes.size { other == item or classes[other] != classes[item] })
}

spec fn is_refined(finer: [Int], classes: [Int], labels: [Size]) -> Bool {
  finer.size == classes.size and labels.size == classes.size and every a in 0..classes.size {
    every b in 0..classes.size {
      (finer[a] == finer[b]) == (classes[a] == classes[b] and labels[a] == labels[b])
    }
  }
}

// Numbers each item by the first one that has both its class and its label.
spec fn refined(classes: [Int], labels: [Size]) -> [Int] {
  opaque

  require labels.size == classes.size
  claim is_refined(result, classes, labels)
  claim every class in result { 0 <= class < classes.size }

  items = range_list(0, classes.size)
  items.map(a => items.find_where(b => classes[a] == classes[b] and labels[a] == labels[b]) else a)
}

proof fn label_is_class(run: [Size], classes: [Int], labels: Labels, finer: [Int], label: Int) {
  require is_class(run, classes), is_refined(finer, classes, labels.of)
  require with_label(run, labels, label).size > 0
  claim is_class(with_label(run, labels, label), finer)
}
