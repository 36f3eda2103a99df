import ./plan { Step }
import ./samples { layout_of }

fn sample() -> Catalog {
  stages: List<Stage> = [[Step.move_scans("A – Ö", "K – Ö", ["Lára.tif"])]]
  Catalog {
    letters: "abc",
    page_numbers: :bare,
    limit: 5,
    layout: layout_of([["", "K"]]),
    unfinished: Rearrangement { from: Layout.single(), stages },
  }
}

expect Catalog.decode(sample().encode()) == sample()

test "a catalog with a changed byte, or one that's cut short, is refused" {
  saved = sample().encode()
  for at in 0..saved.size {
    var damaged = copy saved
    damaged[at] ^= 1
    expect Catalog.decode(damaged) is none and Catalog.decode(saved[..at]) is none
  }
}
