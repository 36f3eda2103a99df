# Notes

## Open questions about the spec
- **What makes two files pages of one document?** The spec doesn't say. Here a page is a name that
  ends in a page word and a number, as `Manntal 1703 p12.tif` does. A bare number isn't a page unless
  the archive asks for that, or `scan_00001.tif` and all that follow it would be one document.
- **Is a range disturbed when the range around it splits or joins?** Here it isn't. It keeps its
  label, its folder and its files, but its path changes, since the folder above it does. Paths that
  never change would let scans that arrive in order make the folders deeper without end.
- **When are neighbors thin?** Here, when one is empty, or both together fill at most two thirds of
  the limit. The margin keeps one scan that comes and goes from splitting and joining them each time.
  It can't if the split leaves that scan alone in its range, as one beside a document that fills a
  folder does, since an empty range is always joined. At a limit of 2 only empty ranges are thin, so
  an archive that shrinks may keep levels of folders that hold one range each: 1,024 scans, less all
  but the first and the last, leave 11 levels. Should the lowest limit be 3, which leaves one?
- **May a label be longer, to keep the archive shallow?** Here it may, but only where three ranges
  are cut at a limit of 2. By labels alone, names that arrive in order could add a level each. Even
  so, 500 names that were each aimed at the fullest folders made 21 levels, and at a limit of 3, six.
- **Does a lookup have to find a scan that was misfiled by hand?** Here only if it's in a folder above
  its range, or a rearrangement has listed it. Otherwise `find` would have to look in every folder
  for a name that isn't there: some 50 ms on a million scans if the disk's cache has them, and a read
  for each folder if not. It says where the scan belongs, and the next `tidy` moves it there.

## Rules that must always hold
1. No scan is ever lost, overwritten or renamed, even if the power fails.
2. Every possible name belongs to exactly one range on each level, in the archive's alphabet order.
3. The pages of one document are filed in one folder, even if they alone exceed the limit.
4. No other folder is left with more scans or ranges than the limit.
5. Adding a scan leaves alone every range that needs no splitting or joining.
6. A lookup gives the folder that a scan is really in, even after an interrupted rearrangement.
7. A split or a join leaves the largest part where it is, and a change of levels moves only folders.

## Other rules
- A letter is one character, so an alphabet can't treat "ch" as one. Spaces and commas in it are
  ignored, and so is a letter's second case. An accent that would combine with the letter before it
  is refused. An archive's alphabet and page rule can't be changed.
- The limit is at least 2. Only scans and ranges count toward it.
- Digits sort one by one, so 10 comes before 2.
- Titles that differ only in case, in how accents are encoded or in punctuation are one document.
- An extension is up to five ASCII letters and digits, of which the first is a letter.
- A range is cut in its middle third if it can be, at the place that gives the shortest label. But
  three ranges, at a limit of 2, are cut so that the one that's likelier to split next is left alone.
- If part of a split range joins a neighbor, it may move to that neighbor's folder even though it's
  larger, since a larger part still keeps the folder that it came from.
- Only neighbors in the same folder are joined. Filed scans are all on the lowest level, and never
  at the top.
- In a label, `#` and `…` stand for what comes before and after the alphabet, `_` for a final space,
  and `[hex]` for a character that can't be shown. A side of over 60 bytes is shortened, and tagged.
- Scans are regular files. Hidden files are ignored. Links and other people's folders are reported
  and left alone, and `add` can take the scans from such a folder.
- Two scans can't have the same name. The second is reported, and stays where it is, unless the
  first has to move there. Then it goes to `(set aside)`.
- `remove` refuses to move scans to the top of the archive, or to anywhere inside a range.
- A file that's still open for writing isn't added, or filed from the top, until it's closed.
- If a folder still has something in it when its range is joined away, any scans move to the top of
  the archive, for a `tidy` to file. The folder moves to `(set aside)` with whatever else it has,
  or quietly to `.set aside` if that's only hidden files.
- A range's folder that has gone missing is made again, empty, with a notice.
- If something else has a name that a range needs, the rearrangement stops until it's moved. But a
  new archive takes over a folder that has the label of its one range, such as `A – Ö`.
- A range that was split for a scan that then couldn't be added is only joined again if it's thin.
- An interrupted `add`, `remove` or change of limit may leave ranges thin or crowded, until a `tidy`.
- After a power cut, a scan that was being added or removed may be both in the archive and outside.
- While a folder is changing, it may briefly have ` (new)` after its label.
- A document's pages move one at a time, so after an interruption they may be in two folders until
  the next change. `find` then prints both for the document, and the right one for each page.
- `find` exits with 0 for a name that isn't there, and says so on standard error.
- A rearrangement stops with "access is denied" if it has to move a folder that the command was run
  from to another level. A `tidy` from the archive's top, or from outside it, finishes the work.
- A command waits for any other that's changing the archive. `watch` waits for a second of quiet,
  or at most a minute, before it moves anything.
