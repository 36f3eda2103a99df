// Answers for any name that someone may cite, whether it's a present one or a former one.
import ./archive { Archive }
import ./documents
import ./history { fingerprint }
import ./lookup { Answer }
import ./sight { Sight }

// What a former name has become. If its document `has_left`, `present` may now be another's.
pub data Lead { former: Text, present: Text, is_title: Bool, has_left: Bool }

pub fn Lead.notice(self) -> Text {
  if @has_left {
    "{@former} became {@present}, but that document has left the archive"
  } else {
    "{@former} is now {@present}"
  }
}

// Returns a lead for each document that had this title or a scan of this name, and no longer does.
// The earliest rename comes first.
pub fn leads(archive: Archive, name: Str) -> List<Lead> {
  renames = archive.catalog.renames
  (title, key, print) = (archive.alphabet.key(name), archive.key(name), fingerprint(name))
  ending = documents.ending(name, archive.catalog.page_numbers)
  var found = Set<Lead>()
  for at, fate in history.fates(renames) {
    (rename, last) = (renames[at], renames[fate.last])
    if rename.from == key and rename.scans.has(print) {
      present = "{last.title}{ending}"
      if present != name {
        found.add(Lead { former: name, present, is_title: false, has_left: fate.has_left })
      }
    } else if rename.from == title and last.to != title {
      found.add(Lead { former: name, present: last.title, is_title: true, has_left: fate.has_left })
    }
  }

  found.keys()
}

pub data Directions { folders: Set<Text> = Set(), notices: Set<Text> = Set() }

pub fn directions(archive: Archive, name: Str) -> Directions {
  var sight = Sight.of(archive)
  own = lookup.find(archive, edit sight, name)
  var all = leads(archive, name), directions = Directions {}
  if all.is_empty() and own is :belongs_in(_) {
    all = leads(archive, documents.title(name, archive.catalog.page_numbers))
    if not all.is_empty() {
      directions.notices.add("{name} isn't there, and wasn't when its document was renamed")
    }
  }

  for lead in all {
    directions.notices.add(lead.notice())
    if own is :found(_) or lead.has_left { continue }
    directions.add(lead.present, follow(archive, edit sight, lead))
  }

  if directions.folders.is_empty() { directions.add(name, own) }
  directions
}

// A title leads to its whole document, even if it's also the name of one scan.
fn follow(archive: Archive, edit sight: Sight, lead: Lead) -> Answer {
  if lead.is_title {
    folders = lookup.folders_of(archive, edit sight, archive.alphabet.key(lead.present))
    if not folders.is_empty() { return :found(folders) }
  }

  lookup.find(archive, edit sight, lead.present)
}

fn Directions.add(edit self, name: Str, answer: Answer) {
  match answer {
    :found(folders) => @folders.extend(folders)
    :only_other_pages(folders) => {
      @folders.extend(folders)
      @notices.add("{name} isn't there, but other pages of its document are")
    }
    :belongs_in(folder) => {
      @folders.add(folder)
      @notices.add("{name} isn't there, but that's where it belongs")
    }
  }
}
