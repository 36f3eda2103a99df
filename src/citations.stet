// Answers for any name that someone may cite, whether it's a present one or a former one.
import ./archive { Archive }
import ./documents
import ./early_renames
import ./history { Outcome }
import ./lookup { Answer }
import ./sight { Sight }
import ./spellings { are_one_name }
import ./trails

// What a former name has become.
pub data Lead { former: Text, now: Outcome, to: Target }

// What a lead ends at: a scan's name, a document's title, or a spread's early title.
pub type Target = scan | document | spread

pub fn Lead.notice(self) -> Text {
  if @now.departure is some(what) {
    "{@former} became {@now.name}, but that {what.name} has left the archive"
  } else {
    "{@former} is now {@now.name}"
  }
}

// Returns a lead for each document that had this title or a scan of this name, and no longer does.
// The earliest rename comes first.
pub fn leads(archive: Archive, edit sight: Sight, name: Str) -> List<Lead> {
  (scans, titles) = (scan_leads(archive, name), title_leads(archive, edit sight, name))
  var found = Set<Lead>()
  for at in 0..archive.catalog.renames.size {
    if scans.get(at) is some(lead) { found.add(lead) }

    // A title may be a scan's whole name too. One lead does for both, unless they have parted.
    if titles.get(at) is some(lead) and scans.get(at)?.now != lead.now { found.add(lead) }
  }

  found.keys()
}

// Returns the leads to the scans that had this name, by the positions of the renames that took it.
fn scan_leads(archive: Archive, name: Str) -> Map<Size, Lead> {
  var found = Map<Size, Lead>()
  for at, now in trails.outcomes(archive, name) {
    if not are_one_name(now.name, name) { found[at] = Lead { former: name, now, to: :scan } }
  }

  found
}

// The same, for the documents that had this title.
fn title_leads(archive: Archive, edit sight: Sight, name: Str) -> Map<Size, Lead> {
  (renames, title) = (archive.catalog.renames, archive.alphabet.key(name))
  fates = history.fates(renames)
  spreads = early_renames.spreads(archive, edit sight, title, fates)
  var found = Map<Size, Lead>()
  for at, fate in fates {
    if renames[at].from != title { continue }
    lead = if spreads.get(at) is some(now) {
      Lead { former: name, now, to: :spread }
    } else {
      Lead { former: name, now: fate.outcome(renames), to: :document }
    }

    if archive.alphabet.key(lead.now.name) != title { found[at] = lead }
  }

  found
}

pub data Directions { folders: Set<Text> = Set(), notices: Set<Text> = Set() }

pub fn directions(archive: Archive, name: Str) -> Directions {
  var sight = Sight.of(archive)
  own = lookup.find(archive, edit sight, name)
  var all = leads(archive, edit sight, name), directions = Directions {}
  if all.is_empty() and own is :belongs_in(_) {
    all = leads(archive, edit sight, documents.title(name, archive.catalog.page_numbers))
    if not all.is_empty() {
      directions.notices.add("{name} isn't there, and wasn't when its document was renamed")
    }
  }

  for lead in all {
    directions.notices.add(lead.notice())
    if own is :found(_) or lead.now.departure is not none { continue }
    directions.add(lead.now.name, follow(archive, edit sight, lead))
  }

  if directions.folders.is_empty() { directions.add(name, own) }
  directions
}

// A title leads to its whole document, even if it's also the name of one scan.
fn follow(archive: Archive, edit sight: Sight, lead: Lead) -> Answer {
  folders: List<Text> = match lead.to {
    :scan => []
    :document => lookup.folders_of(archive, edit sight, archive.alphabet.key(lead.now.name))
    :spread => lookup.folders_of_spread(archive, edit sight, lead.now.name)
  }

  if folders.is_empty() { lookup.find(archive, edit sight, lead.now.name) } else { :found(folders) }
}

fn Directions.add(edit self, name: Str, answer: Answer) {
  match answer {
    :found(folders) => @folders.extend(folders)
    :only_other_pages(folders) => {
      @folders.extend(folders)
      @notices.add("{name} isn't there, but other pages of its document are")
    }
    :belongs_in(folder) => {
      @folders.add(folder)
      @notices.add("{name} isn't there, but that's where it belongs")
    }
  }
}
