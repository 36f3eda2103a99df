// Draws pages that come and go among renames and merges, beside a model that follows each file.
import random
import unicode
import server/scenarios { read_file, run_command, write_file }
import ../helpers/scenes { files, on_machine, read_tree, run_ok, start_archive }
import ../helpers/visitor { follow_labels }

// Few enough that names are often used again.
const titles: List<Text> = ["Ari", "Lára", "Þór", "ÞÓR"]
const page_count = 3

// Its file holds its position in the model. It `is_left_behind` if its document has gone on to
// another title since it was last renamed. `what_left` is set once its name has been given away.
data Page {
  title: Text,
  number: Int,
  formers: Set<Text> = Set(),
  is_out: Bool = false,
  is_left_behind: Bool = false,
  what_left: Text? = none,
}

fn name_of(title: Str, number: Int) -> Text { "{title}_p{number}.tif" }

fn Page.name(self) -> Text { name_of(@title, @number) }

fn Page.is_of(self, title: Str) -> Bool { unicode.lower(@title) == unicode.lower(title) }

data Model { pages: List<Page> = [] }

fn Model.present(self) -> List<Page> { @pages.filter(page => not page.is_out) }

// A newcomer can't be told from the scan that last had its name, so it counts as that one.
fn Model.add(edit self, title: Str, number: Int) {
  name = name_of(title, number)
  if @present().any(page => page.name() == name) { return }
  at = @pages.find_where(page => page.name() == name and page.what_left is none) else @pages.size
  if at == @pages.size { @pages.push(Page { title, number }) }
  @pages[at].is_out = false
  write_file("in/{name}", "{at}")
  _ = run_ok("add arc in")
}

fn Model.remove(edit self, at: Size, to: Str) {
  if @pages[at].is_out { return }
  _ = run_ok("remove arc {@pages[at].name()} --to {to}")
  @pages[at].is_out = true
}

fn Model.rename(edit self, from: Str, to: Str) {
  present = @present()
  names = present.map(page => if page.is_of(from) { name_of(to, page.number) } else { page.name() })
  new_names = Set.of(names).difference(Set.of(present.map(page => page.name())))
  if new_names.is_empty() or Set.of(names).size < names.size { return }
  is_free = not present.any(page => page.is_of(to))
  _ = run_ok("rename arc {from} {to} --merge")
  for edit page in @pages {
    if page.what_left is not none { continue }
    if not page.is_out {
      if not page.is_of(from) or page.title == to { continue }
      page.formers.add(page.name())
      page = Page { ..page, title: to, is_left_behind: false }
    } else if page.is_of(to) and is_free and not page.is_left_behind {
      page.what_left = "document"
    } else if new_names.has(page.name()) {
      page.what_left = "scan"
    } else if page.is_of(from) and not page.is_of(to) {
      page.is_left_behind = true
    }
  }
}

fn Model.expect_leads(self, former: Str) {
  tree = read_tree()
  result = run_command("find arc {former}")
  lines = result.stderr.lines().map(line => copy line.trim_prefix("shelves: "))
  expect result.exit_code == 0

  // Whoever follows the citation finds the scan that had that name, or none at all.
  for line in lines {
    present = line.strip_prefix("{former} is now ") else continue
    path = files().first_where(path => path.ends_with("/{present}")) else continue
    at = read_file("arc/{path}")?.to_int() else panic("each file holds its position")
    expect @pages[at].formers.has(former)
  }

  had = @pages.filter(page => page.formers.has(former) and page.name() != former)
  if had.is_empty() { return }
  expect Set.of(lines.filter(line => not line.contains("isn't there"))) == Set.of(had.map(page => {
    what = page.what_left else return "{former} is now {page.name()}"
    "{former} became {page.name()}, but that {what} has left the archive"
  }))

  // The answer is for the names that they have now, or else for the one that was asked for.
  var asked = had.filter(page => page.what_left is none).map(page => page.name())
  names = @present().map(page => page.name())
  if asked.is_empty() or names.has(former) { asked = [former] }
  expect Set.of(result.stdout.lines().map(line => copy line))
    == Set.of(asked.map(name => "arc/{follow_labels(tree, name.cut('_').0)}"))
  for name in asked {
    expect lines.any(line => line.starts_with("{name} isn't there")) == not names.has(name)
  }
}

test "a former scan name leads to its own scan, as pages come and go among renames" (seed: Int)
    with scenarios {
  on_machine(() => {
    var rng = random.new(seed), model = Model {}
    start_archive(2, "")
    for number in 0..page_count { model.add(titles[0], number) }
    for turn in 0..rng.below(30) {
      (title, at) = (titles[rng.below(titles.size)], rng.below(model.pages.size))
      page = copy model.pages[at]
      match rng.below(7) {
        0 => model.add(title, rng.below(page_count))
        1 => model.add(page.title, page.number)
        2 | 3 => model.remove(at, "out{turn}")
        else => model.rename(page.title, title)
      }
    }

    for former in Set.of(model.pages.flat_map(page => page.formers.keys())) {
      model.expect_leads(former)
    }
  })
}
