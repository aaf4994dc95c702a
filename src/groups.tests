fn listed(groups: Groups) -> List<List<Size>> {
  List.filled_by(groups.count(), number => copy groups.at(number))
}

test "labels are equal when they group the items in the same way" {
  expect Labels([7, 2, 7], 8) == Labels([0, 5, 0], 6)
  expect Labels([7, 2, 7], 8) != Labels([7, 7, 2], 8)
}

test "splitting keeps the order, keeps groups apart and leaves out items that are alone" {
  groups = Groups(Labels([0, 1, 0, 1, 0, 2], 3))
  expect listed(groups) == [[0, 2, 4], [1, 3]]
  expect listed(groups.split(Labels([0, 0, 1, 0, 0, 0], 2))) == [[0, 4], [1, 3]]
  expect listed(Groups(Labels([], 0))).is_empty()
}
