import codec
import ./plan { Step }
import ./helpers/samples { empty_catalog, layout_of }

fn sample() -> Catalog {
  stages: List<Stage> = [[Step.move_scans("A – Ö", "K – Ö", ["Lára.tif"])]]
  Catalog {
    letters: "abc",
    page_numbers: :bare,
    limit: 5,
    layout: layout_of([["", "K"]]),
    unfinished: Rearrangement { from: Layout.single(), stages },
  }
}

expect Catalog.decode(sample().encode()) == sample()

test "a catalog with a changed byte, or one that's cut short, is refused" {
  saved = sample().encode()
  for at in 0..saved.size {
    var damaged = copy saved
    damaged[at] ^= 1
    expect Catalog.decode(damaged) is none and Catalog.decode(saved[..at]) is none
  }
}

// The built program saved this in the middle of a split.
const real_sample =
  "8554843eb6fecbeeeb04efc0598281ad17a1017cb46240412c582e61c3a1626364c3b065c3a9666768"
    + "69c3ad6a6b6c6d6e6fc3b3707172737475c3ba76777879c3bd7ac3bec3a6c3b602825b05b8156161c2eff1484120"
    + "e2809320c396474120e28093205a81ad17a1017cb461409896408c"

test "a catalog that an earlier build saved is still read" {
  stages: List<Stage> = [[Step.move_folder("A – Ö", "A – Z")]]
  expect Catalog.decode(codec.from_hex(real_sample) else panic("it's hex")) == Catalog {
    ..empty_catalog(2),
    layout: layout_of([["", "Þ"]]),
    unfinished: Rearrangement { from: Layout.single(), stages },
  }
}

// Three builds each made a rename in this one. Lára became Ari before spreads were pages, and Ari
// became Edda before new names were recorded. Then Jón_Þór, with a separate accent, joined Edda.
const renames_sample =
  "87f7215484d8a43eb6fecbeeeb04efa3084d07610ab8156c2d8f30ea456552909040430b2116441a0c210b4341"
    + "72690000e0ea01321d22c34044110f0f0b430b211644456464610100e0ea012102f547ea013432c25844110f0f"
    + "0b47181e1c002c1e2144456464610101ea02469913eefcc81a77ea0251b540b98e63cbc1c059826081ad17a101"
    + "7cb46140582e61c3a1626364c3b065c3a966676869c3ad6a6b6c6d6e6fc3b3707172737475c3ba76777879c3bd"
    + "7ac3bec3a6c3b609e0c984f26c"

test "renames of every era are saved again as the same bytes" {
  saved = codec.from_hex(renames_sample) else panic("it's hex")
  catalog = Catalog.decode(saved) else panic("the catalog is sound")
  [first, second, third] = catalog.renames else panic("it has three")
  expect first.era() is :early and second.era() is :interim and third.era() is :current([_, _])
  expect third.composed_fingerprints.size == 1
  expect catalog.encode() == saved
}
