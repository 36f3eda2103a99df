// Runs drawn renames beside a model that follows each page, and never reads a title from a name.
import random
import unicode { nfc }
import server/scenarios { read_file, run_command }
import ../balance { balanced }
import ../scans { documents_of }
import ../helpers/actions { LimitUpTo6, start_lumpy }
import ../helpers/names { Name, Spelling }
import ../helpers/samples { icelandic }
import ../helpers/scenes { init_command, on_machine, put, read_catalog, read_tree, run_ok }
import ../helpers/trees { Tree, expect_largest_parts_stay }
import ../helpers/visitor { Holdings, follow_labels }

// `title` is in plain form, and `typed` is how the page's last rename spelled it.
data Page { name: Text, title: Text, ending: Text, contents: Text, typed: Text = "" }

// A title or a name that a page has had, by the page's position.
data Former { text: Text, page: Size }

data Model {
  limit: LimitUpTo6,
  has_bare_pages: Bool,
  pages: List<Page> = [],
  titles: List<Former> = [],
  names: List<Former> = [],
}

fn Model.holdings(self) -> Holdings {
  titles = Map.of(@pages, page => (page.name, page.title))
  Holdings { limit: @limit, has_bare_pages: @has_bare_pages, titles }
}

// The scan is put at the top, where it's loose.
fn Model.drop_in(edit self, name: Name) {
  title = name.document(@has_bare_pages)
  ends_in_page = name.mark is :unpaged and title != name.title()
  is_taken =
    @pages.any(page => nfc(page.name) == nfc(name.text())) or read_tree().ids.has(name.text())
  if ends_in_page or is_taken { return }
  put("arc", name.text())
  ending = name.ending(@has_bare_pages)
  @pages.push(Page { name: name.text(), title, ending, contents: name.text() })
}

fn Model.rename(edit self, asked: Str, from: Str, to: Str, typed: Str, may_merge: Bool) {
  var pages = copy @pages, changes = List<(Text, Text)>()
  for edit page in pages {
    if page.title != from { continue }
    name = typed + page.ending
    if name != page.name { changes.push((page.name, name)) }
    page = Page { ..page, name, title: to, typed }
  }

  is_refused = Set.of(pages.map(page => nfc(page.name))).size < pages.size
    or (to != from and not may_merge and @pages.any(page => page.title == to))
    or (@has_bare_pages and pages.any(page => page.title == to and loses_number(page)))

  (before, old_layout) = (read_tree(), read_catalog().layout)
  result = run_command("rename arc {if may_merge { "--merge" } else { "" }} -- {asked} {typed}")
  after = read_tree()
  if is_refused {
    expect result.exit_code == 2 and result.stdout == "" and after == before
    return
  }

  for at, page in @pages {
    if page.name == pages[at].name { continue }
    @names.push(Former { text: page.name, page: at })
    @titles.push(Former { text: from, page: at })
  }

  @pages = pages
  expect result.exit_code == 0 and result.stderr == ""
  expect_few_moves(before, after, changes, result.stdout, to, pages)

  // The layout is the one that's chosen for the final contents, with every folder read.
  keys = pages.map(page => icelandic().key(page.title))
  expect read_catalog().layout
    == balanced(old_layout, documents_of(keys.map(key => key[..])), @limit)
}

// With bare numbers, a scan that has no page would take the end of such a title for one.
fn loses_number(page: Page) -> Bool {
  ["", ".tif", ".JP2"].has(page.ending)
    and ["1703", "1703a", "1703z"].any(number => page.title.ends_with(number))
}

fn expect_few_moves(
  before: Tree,
  after: Tree,
  changes: [(Text, Text)],
  printed: Str,
  title: Str,
  pages: [Page],
) {
  var others = copy before
  others.ids.retain(
    (path, _) => not changes.any(
      names => "/{path}".ends_with("/{names.0}") and before.scans.has(before.ids[path])
    )
  )
  expect_largest_parts_stay(others, after, Set())

  (was_in, is_in) = (others.folders(), after.folders())
  moved = others.ids.count((_, id) => before.scans.has(id) and is_in[id] != was_in[id])
  lines = changes.sorted().map(names => "{names.0} -> {names.1}\n").join("")
  count = if changes.is_empty() {
    ""
  } else {
    "Renamed {changes.size.with_noun("scan", "scans")}. "
  }

  expect printed.starts_with("{lines}{count}Moved {moved} scan")
  for page in pages.filter(page => page.title == title) {
    expect read_file("arc/{follow_labels(after, title)}/{page.name}") == page.contents
  }
}

// `today` has the page that has the name now, if any. `had` has those that once did.
fn Model.expect_leads(self, asked: Str, today: Page?, had: [Size], present: fn(Page) -> Text) {
  tree = read_tree()
  pages = if today is some(page) { [page] } else { had.map(at => @pages[at]) }
  folders = Set.of(pages.map(page => "arc/{follow_labels(tree, page.title)}\n"))
  result = run_command("find arc -- {asked}")
  expect result.exit_code == 0 and result.stdout == folders.keys().join("")

  others = had
    .map(at => @pages[at])
    .filter(page => today is none or present(page) != present(today else page))
  expect Set.of(result.stderr.lines().map(line => copy line))
    == Set.of(others.map(page => "shelves: {asked} is now {present(page)}"))
}

fn Model.expect_all_lead_on(self) {
  for title in Set.of(@titles.map(former => former.text)) {
    today = @pages.first_where(page => page.title == title)
    had = @titles.filter(former => former.text == title and @pages[former.page].title != title)

    // No scan's name begins with a mark, so this is only a title.
    asked = "_{title.replace(" ", "_")}"
    @expect_leads(asked, today, had.map(former => former.page), page => page.typed)
  }

  for name in Set.of(@names.map(former => former.text)) {
    // A name without a page or an extension is also a title, which others may have had.
    had = @names.filter(former => nfc(former.text) == nfc(name)).map(former => former.page)
    if had.any(at => @pages[at].ending == "") { continue }
    @expect_leads(
      name,
      @pages.first_where(page => nfc(page.name) == nfc(name)),
      had,
      page => page.name,
    )
  }
}

// A u8 picks one of the archive's pages, or a title that has been used.
type Target = fresh(Name) | present(u8) | former(u8)
data Request { page: u8, is_by_name: Bool, target: Target, spelling: Spelling, may_merge: Bool }
type Turn = rename(Request) | add(Name)

fn Model.title_of(self, target: Target) -> Text {
  match target {
    :fresh(name) => name.title()
    :former(pick) if not @titles.is_empty() => @titles[pick % @titles.size].text
    :present(pick) | :former(pick) => @pages[pick % @pages.size].title
  }
}

test "renames leave the folders right, and every former title and name leads on" (
  limit: LimitUpTo6,
  has_bare_pages: Bool,
  first: List<Name>,
  turns: List<Turn>,
) with scenarios {
  on_machine(() => {
    var model = Model { limit, has_bare_pages }
    put("arc", "b_p1")
    model.pages.push(Page { name: "b_p1", title: "b", ending: "_p1", contents: "b_p1" })
    for name in first.first_items(16) { model.drop_in(name) }
    _ = run_ok(init_command(limit, has_bare_pages))
    for turn in turns.first_items(12) {
      match turn {
        :add(name) => {
          model.drop_in(name)
          _ = run_ok("tidy arc")
        }
        :rename(request) => {
          page = copy model.pages[request.page % model.pages.size]
          asked = if request.is_by_name { page.name } else { "_{page.title.replace(" ", "_")}" }
          to = model.title_of(request.target)
          model.rename(asked, page.title, to, request.spelling.of(to), request.may_merge)
        }
      }

      model.holdings().expect_shelved(read_tree())
    }

    model.expect_all_lead_on()
  })
}

// Drawn names seldom put a full folder beside a nearly empty one, or make several levels.
test "a rename changes only the ranges that it has to, in an archive of uneven folders" (seed: Int)
    with scenarios {
  on_machine(() => {
    var rng = random.new(seed)
    limit = 2 + rng.below(4)
    holdings = start_lumpy(edit rng, limit, 2)
    pages = holdings.titles.map((name, title) => Page { name, title, ending: "", contents: name })
    var model = Model { limit, has_bare_pages: false, pages }
    for number in 0..5 {
      from = copy model.pages[rng.below(pages.size)].title
      to = "{pages[rng.below(pages.size)].title}a{number}a"
      model.rename(from, from, to, to, may_merge: false)
      model.holdings().expect_shelved(read_tree())
    }

    model.expect_all_lead_on()
  })
}
