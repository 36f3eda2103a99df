# Notes
No question about the spec is open.

## Rules that must always hold
README.md's known limits say where the program falls short of these.

1. No scan is ever lost or overwritten, even if the power fails, and no move loses what's written to
   one. Only `rename` renames a scan.
2. Every possible name belongs to exactly one range on each level, in the archive's alphabet order.
3. The pages of one document, both single pages and spreads, are filed in one folder, even if they
   alone exceed the limit. The exception is a book that was parted before spreads were pages, until
   one `tidy` gathers it.
4. No other folder is left with more scans or ranges than the limit. If a command is interrupted,
   this holds once it has been run again.
5. Adding a scan leaves alone every range that needs no splitting or joining, and in a rename, ranges
   split and join only as their final contents need.
6. A split or a join leaves the largest part where it is, and a change of levels moves only folders.
7. A lookup gives the folder that a scan is really in, even after an interrupted rearrangement or
   rename. A scan that was dragged by hand into another range needs a `tidy` first.
8. A rename is all or nothing. Even if it's interrupted, it ends with all the pages under one title
   in one folder. If it's refused, it changes nothing.
9. Given any title that a document has had, `find` gives its folder or its present title. A former
   title never leads to a document that only later took a title along the way, and a former scan
   name never leads to another scan. But a document or a scan that leaves the archive, and whose
   name is later added again, counts as the same one. README.md says where an earlier build's
   records can't tell.

## Other rules
### Names and labels
- A letter is one character, so an alphabet can't treat "ch" as one. Spaces and commas in it are
  ignored, and so is a letter's second case. An accent that would combine with the letter before it
  is refused. An archive's alphabet and page rule can't be changed.
- Digits sort one by one, so 10 comes before 2.
- Titles that differ only in case, in how accents are encoded or in punctuation are one document.
- An extension is up to five ASCII letters and digits, of which the first is a letter.
- `Bók bls 3p-4` is a spread of `Bók`, and not page 4 of `Bók bls 3`.
- In a label, `#` and `…` stand for what comes before and after the alphabet, `_` for a final space,
  and `[hex]` for a character that can't be shown. A side of over 60 bytes is shortened, and tagged.

### Splits and joins
- The limit is at least 2. Only scans and ranges count toward it.
- A range is cut in its middle third if it can be, at the place that gives the shortest label. But
  three ranges, at a limit of 2, are cut so that the one that's likelier to split next is left alone,
  even if that makes a label longer.
- A range isn't disturbed when the range around it splits or joins. It keeps its label, its folder
  and its files, though its path changes.
- Only neighbors in the same folder are joined. Filed scans are all on the lowest level, and never
  at the top.
- A scan that comes and goes beside a document that fills a folder splits and joins a range each
  time. At a limit of 2, an archive that shrinks may keep levels of folders that hold one range each.
- If part of a split range joins a neighbor, it may move to that neighbor's folder even though it's
  larger, since a larger part still keeps the folder that it came from.
- A range that was split for a scan that then couldn't be added is only joined again if it's thin.
- While a folder is changing, it may briefly have ` (new)` after its label.

### What's in the folders
- Scans are regular files. Hidden files are ignored. Links and other people's folders are reported
  and left alone, and `add` can take the scans from such a folder.
- Two scans can't have the same name. The second is reported, and stays where it is, unless the
  first has to move there. Then it goes to `(set aside)`.
- A file that's still open for writing isn't added, or filed from the top, until it's closed. But a
  rename takes it along with the other pages of its document.
- If a folder still has something in it when its range is joined away, any scans move to the top of
  the archive, for a `tidy` to file. The folder moves to `(set aside)` with whatever else it has,
  or quietly to `.set aside` if that's only hidden files.
- A range's folder that has gone missing is made again, empty, with a notice.
- If something else has a name that a range needs, the rearrangement stops until it's moved. But a
  new archive takes over a folder that has the label of its one range, such as `A – Ö`.
- A rearrangement stops with "access is denied" if it has to move a folder that the command was run
  from to another level. A `tidy` from the archive's top, or from outside it, finishes the work.
- A command waits for any other that's changing the archive. `watch` waits for a second of quiet,
  or at most a minute, before it moves anything.

### Adding and removing
- `remove` takes only filed scans, and refuses to move them to the top of the archive, or to
  anywhere inside a range.
- If two spellings of a name are filed and it's given a third, `remove` takes neither. It only minds
  the exact spelling in the folder for `--to`.
- If a scan's original vanishes while it's being copied to another disk, the copy stays, with a
  notice.

### Renaming
- `rename` writes NEW as it was typed, so it can change how a title's accents are encoded.
- A rename keeps any marks after a page number, so `Jón (page 2).tif` becomes `Páll(page 2).tif`.
- A rename also takes the pages that it comes across in another range. It files the loose pages of
  both documents in a merge, and leaves other scans at the top for a `tidy`.
- The pages that already had the title keep their names in a merge.
- Renamed pages count for no part of a range that splits or joins, since they go either way.
- A new name is too long at 256 bytes. It's taken if a scan has it, or anything in its folder does.
- The disk refuses a name by calling it invalid, missing or badly encoded, or by denying access. If
  it's full or failing, the rename is left for the next command to finish. If that command meets a
  refusal, it cancels the rename with a notice, and goes on with its own work.

### Finding
- `find` sees a scan that isn't filed if it's in a folder above its range, or a rearrangement has
  listed it. Of any other, it says where it belongs.
- `find` exits with 0 for a name that isn't there, and says so on standard error.
- `find` doesn't say that a title "is now" itself, if it was only respelled or its document got it
  back.
- A former scan name leads to that scan, even if another document has its old title today. Any other
  page name with a former title leads to the renamed document, unless one has that title today.
- If a former scan name was also the title, and the scan and its document have parted, `find`
  answers for both.
- Once a rename has given away the name of a scan that was out, its former names say that it has
  left, even if it's added again.

### Interruptions
- An interrupted `add` or `remove` may leave ranges thin until a `tidy`. An interrupted change of
  limit, or `add` from inside the archive, may leave them crowded until it's run again, or a `tidy`.
- After a power cut, a scan that was being added or removed may be both in the archive and outside.
- A document's pages move one at a time, so after an interruption they may be in two folders until
  the next change. `find` then prints both for the document, and the right one for each page.
- The command that finishes an interrupted rename lists the scans that it renames. If that's the
  same `rename` again, it finishes the work and is then refused, since no document is OLD any more.
- If something takes a page's new name during an interruption, the rename stops until it's moved.

### Archives from earlier builds
- Any change that reads the folder of a spread that was filed as a document of its own sends it to
  its book, as it would a misfiled scan.
- A title or a name that was renamed to a spread's, before spreads were pages, leads to that spread
  through any later renames of its book. But if the document also had scans with pages of their own,
  as in `Saga bls 2-3 p1`, those keep its title, and its former titles lead to them.
- If a rename to a free title didn't record which names it gave out, it counts as giving away all of
  that title's names.
