fn level(starts: [Text]) -> Level { Level { starts: starts.map(start => copy start.bytes) } }

fn two_levels() -> Layout {
  Layout { levels: [level(["", "c", "h", "hb", "t"]), level(["", "hb"])] }
}

test "a range has its start and not its end" {
  (key, index) = each(("", 0), ("bzz", 0), ("c", 1), ("h", 2), ("haz", 2), ("hb", 3), ("zzz", 4))
  expect two_levels().home(key) == Place { level: 0, index }
}

test "a folder's parent and children agree" {
  layout = two_levels()
  top = layout.children(none)
  expect top == [Place { level: 1, index: 0 }, Place { level: 1, index: 1 }]
  expect top.map(parent => layout.children(parent).map(child => child.index)) == [[0, 1, 2], [3, 4]]
  for parent in top {
    expect layout.parent(parent) is none
    for child in layout.children(parent) {
      expect layout.parent(child) == parent and layout.children(child).is_empty()
    }
  }
}

expect level(["", "h"]).groups(level(["", "c", "h"]))
expect not level(["", "d"]).groups(level(["", "c", "h"]))
