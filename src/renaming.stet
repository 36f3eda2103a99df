// Gives a document another title. All is checked first, and then it's saved as one rearrangement.
import system { raw_name_bytes }
import unicode
import ./alphabet { Key }
import ./archive { Archive, is_hidden, is_scan_name }
import ./citations
import ./documents
import ./filing
import ./labels { join }
import ./layout { Layout }
import ./lookup
import ./mover
import ./plan { Stage }
import ./records { Rename }
import ./report { Report, notice }
import ./scans { Retitled, Scan, is_merge }
import ./sight { Sight }
import ./spellings { are_one_name, composed }
import ./survey { Survey }

const max_name_bytes = 255

pub type Refusal =
  | no_document(Text)
  | namesake(Text)
  | same_name(first: Text, second: Text, name: Text)
  | taken(path: Text)
  | no_letter(title: Text)
  | has_extension(title: Text)
  | hidden(name: Text)
  | too_long(name: Text)
  | has_slash(name: Text)
  | other_title(name: Text, title: Text)

pub Refusal is Shown {
  fn text(self) -> LogLine {
    match self {
      :no_document(name) => "no document or scan is named {name}"
      :namesake(title) => "another document has the title {title}, so give --merge if they are one"
      :same_name(first, second, name) => "{first} and {second} would both be named {name}"
      :taken(path) => "the name {path} is taken"
      :no_letter(title) => "the title {title} has no letter or digit"
      :has_extension(title) => "the title {title} ends in an extension"
      :hidden(name) => "the name {name} would be hidden"
      :too_long(name) => "the name {name} would be too long"
      :has_slash(name) => "the name {name} would have a slash"
      :other_title(name, title) => "the name {name} wouldn't have the title {title}"
    }
  }
}

// `name` is the document's title, or that of one of its scans.
pub fn rename(path: Path, name: Str, title: Str, may_merge: Bool, edit report: Report) {
  // Nothing is saved or renamed until the new names have passed their checks.
  claim before mover.rearrange(_, _, steps, _, _) {
    check_names_differ returned _
      and check_spellings returned _
      and check_paths_are_free(_, steps) returned _
  }

  var archive = filing.open(path, edit report)
  from = document_named(archive, name)
  check_title(archive, title)
  to = archive.alphabet.key(title)

  var survey = Survey.for_rename(archive, from, to, edit report)
  after = filing.choose_layout(archive, edit survey, [], edit report)
  pages = with_new_names(archive, survey.pages, from, to, title)
  check_pages(archive, pages, from, title, may_merge)
  stages = stages_for(archive, survey, after, pages)
  check_paths_are_free(archive, stages)
  mover.rearrange(edit archive, after, stages, edit report, Rename.of(from, to, title, pages))
}

// Returns the document's key. A former name is refused, with a notice of what it has become.
fn document_named(archive: Archive, name: Str) -> Key {
  if lookup.document(archive, name) is some(key) { return key }
  var sight = Sight.of(archive)
  for lead in citations.leads(archive, edit sight, name) { notice(lead.notice()) }
  fail Refusal.no_document(name)
}

fn check_title(archive: Archive, title: Str) {
  letters = archive.alphabet.letters.char_list()
  if not title.char_list().any(c => unicode.is_letter(c) or unicode.is_digit(c) or letters.has(c)) {
    fail Refusal.no_letter(title)
  }

  if documents.ends_in_extension(title) { fail Refusal.has_extension(title) }
}

// The pages that already have the title keep their names.
fn with_new_names(
  archive: Archive,
  pages: Set<Scan>,
  from: Key,
  to: Key,
  title: Str,
) -> List<Retitled> {
  pages.map(scan => {
    new_name = if scan.key == from { new_name_of(archive, scan.name, title) } else { scan.name }
    Retitled { scan, new_name, new_key: to }
  })
}

fn new_name_of(archive: Archive, name: Str, title: Str) -> Text {
  require not title.is_empty()

  // The page is still a scan, and one of the new title's document.
  claim if succeeds {
    is_scan_name(result) and archive.key(result) == archive.alphabet.key(title)
  }

  new_name = "{title}{documents.ending(name, archive.catalog.page_numbers)}"
  if is_hidden(new_name) { fail Refusal.hidden(new_name) }
  if new_name.has('/') { fail Refusal.has_slash(new_name) }
  if raw_name_bytes(new_name).size > max_name_bytes { fail Refusal.too_long(new_name) }
  if archive.key(new_name) != archive.alphabet.key(title) {
    fail Refusal.other_title(new_name, title)
  }

  new_name
}

fn check_pages(archive: Archive, pages: [Retitled], from: Key, title: Str, may_merge: Bool) {
  if is_merge(pages, from) and not may_merge { fail Refusal.namesake(title) }
  check_names_differ(archive, pages)
  check_spellings(archive, pages)
}

fn check_names_differ(archive: Archive, pages: [Retitled]) {
  claim succeeds == every j in 0..pages.size {
    every i in 0..j { pages[i].new_name != pages[j].new_name }
  }

  var seen = Map<Text, Scan>()
  for at, page in pages {
    invariant every name: Text {
      seen.has(name) == any i in 0..at { pages[i].new_name == name }
    }

    if seen.get(page.new_name) is some(other) {
      fail Refusal.same_name(path_of(archive, other), path_of(archive, page.scan), page.new_name)
    }

    seen[page.new_name] = page.scan
  }
}

// Two pages may only end as spellings of one name if they were already filed as such.
fn check_spellings(archive: Archive, pages: [Retitled]) {
  for name, group in pages.group_by(page => composed(page.new_name)) {
    first = group[0].scan
    for page in group[1..] {
      if not (page.scan.is_filed_in(first.folder) and are_one_name(page.scan.name, first.name)) {
        fail Refusal.same_name(path_of(archive, first), path_of(archive, page.scan), name)
      }
    }
  }
}

fn path_of(archive: Archive, scan: Scan) -> Text {
  archive.top.name_of(join(archive.path(scan.folder), scan.name))
}

// A page that keeps its name is filed like any other scan.
fn stages_for(archive: Archive, survey: Survey, after: Layout, pages: [Retitled]) -> List<Stage> {
  before = archive.catalog.layout
  renamed = pages.filter(page => page.is_renamed())
  scans = survey.scans + pages.filter(page => not page.is_renamed()).map(page => page.scan)
  plan.stages(archive.alphabet, before, after, scans, survey.unread(before), renamed)
}

// A link or a folder may have a name that no scan has.
fn check_paths_are_free(archive: Archive, stages: [Stage]) {
  for stage in stages {
    for step in stage {
      :rename_scan(_, to, _, new_name) = step else continue
      path = join(to, new_name)
      if archive.top.stat(path) is not none { fail Refusal.taken(archive.top.name_of(path)) }
    }
  }
}
