// What a run has done, and what it has to tell the person who started it.
import io
import system { raw_name_bytes }

pub data Report {
  renamed: List<(Text, Text)> = [],  // each scan's old name and its new one
  added: Int = 0,
  removed: Int = 0,
  scans_moved: Int = 0,    // from one of the archive's folders to another
  folders_moved: Int = 0,  // or just relabeled
  has_problems: Bool = false,
}

// Reports something that was asked for and couldn't be done. The run goes on with the rest.
pub fn Report.problem(edit self, message: Str) {
  @has_problems = true
  notice(message)
}

pub fn notice(message: Str) { io.print_error("shelves: {message}") }

// Names are printed as their own bytes, even if they aren't UTF-8.
pub fn Report.print(self) {
  for (name, new_name) in @renamed.sorted_by(names => raw_name_bytes(names.0)) {
    io.write_stdout(raw_name_bytes("{name} -> {new_name}\n"))
  }

  Console.print(@summary())
}

fn Report.summary(self) -> Text {
  var text = ""
  if not @renamed.is_empty() { text.add("Renamed {scans(@renamed.size)}. ") }
  if @added > 0 { text.add("Added {scans(@added)}. ") }
  if @removed > 0 { text.add("Removed {scans(@removed)}. ") }
  "{text}Moved {scans(@scans_moved)} and {@folders_moved.with_noun("folder", "folders")}."
}

fn scans(count: Int) -> Text { count.with_noun("scan", "scans") }
