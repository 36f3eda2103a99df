// Answers for any name that someone may cite, whether it's a present one or a former one.
import ./archive { Archive }
import ./documents
import ./early_renames { Spread }
import ./history { Fate, Outcome }
import ./lookup { Answer }
import ./sight { Sight }
import ./spellings { are_one_name }
import ./trails

// What a former name has become.
pub data Lead { former: Text, now: Outcome, to: Target }

// What a lead ends at: a scan's name, a document's title, or a spread's early title.
pub type Target = scan | document | spread

pub fn Lead.notice(self) -> Text {
  if @now.departure is some(what) {
    "{@former} became {@now.name}, but that {what.name} has left the archive"
  } else {
    "{@former} is now {@now.name}"
  }
}

// Returns a lead for each document that had this title or a scan of this name, and no longer does.
// The earliest rename comes first.
pub fn leads(archive: Archive, edit sight: Sight, name: Str) -> List<Lead> {
  (renames, title) = (archive.catalog.renames, archive.alphabet.key(name))
  (scans, spreads) = (trails.outcomes(archive, name), early_renames.spreads(archive))
  var found = Set<Lead>()
  for at, fate in history.fates(renames) {
    scan = scans.get(at)
    if scan is some(outcome) and not are_one_name(outcome.name, name) {
      found.add(Lead { former: name, now: outcome, to: :scan })
    }

    if renames[at].from != title { continue }
    (now, to) = if spreads.get(at) is some(spread)
        and became_spread(archive, edit sight, spread, fate) {
      (Outcome { name: spread.present(archive), departure: spread.departure }, Target.spread)
    } else {
      (fate.outcome(renames), Target.document)
    }

    // A title may be a scan's whole name too. One lead does for both, unless they have parted.
    if archive.alphabet.key(now.name) != title and scan != now {
      found.add(Lead { former: name, now, to })
    }
  }

  found.keys()
}

// A title alone doesn't say whether its scans had pages of their own, so the folders have to.
fn became_spread(archive: Archive, edit sight: Sight, spread: Spread, fate: Fate) -> Bool {
  if fate.departure is not none {
    return not lookup.folders_of_spread(archive, edit sight, spread.present(archive)).is_empty()
  }

  fate.last == spread.last
    and lookup.folders_of(archive, edit sight, archive.alphabet.key(spread.title)).is_empty()
}

pub data Directions { folders: Set<Text> = Set(), notices: Set<Text> = Set() }

pub fn directions(archive: Archive, name: Str) -> Directions {
  var sight = Sight.of(archive)
  own = lookup.find(archive, edit sight, name)
  var all = leads(archive, edit sight, name), directions = Directions {}
  if all.is_empty() and own is :belongs_in(_) {
    all = leads(archive, edit sight, documents.title(name, archive.catalog.page_numbers))
    if not all.is_empty() {
      directions.notices.add("{name} isn't there, and wasn't when its document was renamed")
    }
  }

  for lead in all {
    directions.notices.add(lead.notice())
    if own is :found(_) or lead.now.departure is not none { continue }
    directions.add(lead.now.name, follow(archive, edit sight, lead))
  }

  if directions.folders.is_empty() { directions.add(name, own) }
  directions
}

// A title leads to its whole document, even if it's also the name of one scan.
fn follow(archive: Archive, edit sight: Sight, lead: Lead) -> Answer {
  folders: List<Text> = match lead.to {
    :scan => []
    :document => lookup.folders_of(archive, edit sight, archive.alphabet.key(lead.now.name))
    :spread => lookup.folders_of_spread(archive, edit sight, lead.now.name)
  }

  if folders.is_empty() { lookup.find(archive, edit sight, lead.now.name) } else { :found(folders) }
}

fn Directions.add(edit self, name: Str, answer: Answer) {
  match answer {
    :found(folders) => @folders.extend(folders)
    :only_other_pages(folders) => {
      @folders.extend(folders)
      @notices.add("{name} isn't there, but other pages of its document are")
    }
    :belongs_in(folder) => {
      @folders.add(folder)
      @notices.add("{name} isn't there, but that's where it belongs")
    }
  }
}
