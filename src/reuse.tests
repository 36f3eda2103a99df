import ./helpers/samples { filed_scans, layout_of }

fn sources(before: Layout, after: Layout, names: Str, unread: [Size] = []) -> List<List<Size?>> {
  Reuse.choose(before, after, filed_scans(before, names), unread).sources
}

test "the larger part of a split keeps the folder" {
  (whole, halves) = (layout_of([[""]]), layout_of([["", "K"]]))
  expect sources(whole, halves, "A B L") == [[0, none]]
  expect sources(whole, halves, "A L M") == [[none, 0]]
}

test "the fuller neighbor in a join keeps its folder" {
  (halves, whole) = (layout_of([["", "K"]]), layout_of([[""]]))
  expect sources(halves, whole, "A B L") == [[0]]
  expect sources(halves, whole, "A L M") == [[1]]
  expect sources(halves, whole, "", unread: [1]) == [[1]]
}

test "a folder of ranges goes with most of them" {
  leaves: List<Text> = ["", "D", "K", "S", "Þ"]
  before = layout_of([leaves, ["", "Þ"]])
  after = layout_of([leaves, ["", "D", "Þ"]])
  expect sources(before, after, "") == [[0, 1, 2, 3, 4], [none, 0, 1]]
}

test "a new level has only new folders" {
  leaves: List<Text> = ["", "D", "K", "S"]
  expect sources(layout_of([leaves]), layout_of([leaves, ["", "K"]]), "")
    == [[0, 1, 2, 3], [none, none]]
}
