# Reviews
Of the bugs below, the first review's 1 and the second's 1 and 2 have been fixed, and the other five
are open. The owner has answered the questions: a name that the disk refuses and a name with a
separate accent are now as README.md says, and the rest stay as they were.

## 2027-01-07, at abcf6c5
Four bugs. None loses or overwrites a scan. Three are wrong answers from `find` for a former name,
and one is a slow rearrangement.

**Tried,** on the built program:
- 1,834 drawn archives of pages and spreads, filed by the earlier build (32a2c87), and then changed
  by `add`, `remove`, `rename` and new limits, with about 5,200 real kills. No scan was lost, `find`
  was right for the names and titles that I sampled after each command, and a last `tidy` left every
  book whole and no folder crowded.
- By hand: odd spreads and titles, titles that are reused, links, pipes, a second disk, a name of 255
  bytes, adding an archive to itself, one archive inside another, a catalog that's cut short or out
  of date, `watch` through a link and beside other commands, and a million scans.
- Not tried: power cuts, a user other than root, and a disk that ignores case.

### Bugs, worst first
Each starts with the given files in `arc`, and
`init arc --alphabet aábcdðeéfghiíjklmnoópqrstuúvwxyýzþæö --limit 3`.

**1. After a merge, a former scan name leads to a different scan, with no warning.** The files are
`Ari p1.tif`, `Ari p2.tif` and `Lára p1.tif`.
```sh
shelves rename arc Ari Þór
shelves rename arc Lára Þór --merge        # refused, as both have a p1
shelves remove arc "Þór p1.tif" --to out
shelves rename arc Lára Þór --merge
shelves find arc "Ari p1.tif"
```
- Right: that the scan has left the archive, since it's in `out`. NOTES.md says "A former scan name
  leads to that scan". The exception for namesakes is about `add`, and nothing was added.
- Seen: `arc/A – Ö`, and "Ari p1.tif is now Þór p1.tif". That file is the former `Lára p1.tif`, so
  whoever follows the citation reads the wrong page.

**2. A document that has come back is said to have left.** The files are `Ari p1.tif`, `Gunna.tif`,
`Lára p1.tif` and `Örn.tif`.
```sh
shelves rename arc Ari Þór
shelves remove arc "Þór p1.tif" --to out
shelves rename arc Lára Þór                # a mistake
shelves rename arc Þór Lára                # which is undone
shelves add arc out
shelves find arc Ari
```
- Right: `arc/L – Ö`, and "Ari is now Þór". By rule 9, a document that leaves, and whose title is
  later added again, counts as the same one. README.md says that its former titles lead to whatever
  was added.
- Seen: `arc/A – K`, and "Ari became Þór, but that document has left the archive", though the very
  same file is in `arc/L – Ö`.

**3. A former title leads to an unrelated document that was added later.** The files are `Ari.tif`,
`Bára.tif` and `Örn.tif`. The earlier build runs `init`, with `--limit 2`, and then
`rename arc Ari "Saga bls 2-3"`. This build does the rest.
```sh
shelves rename arc Saga Edda
shelves find arc Ari                       # arc/A – R, "Ari is now Edda bls 2-3", which is right
touch "Saga bls 2-3 p1.tif" && shelves add arc "Saga bls 2-3 p1.tif"
shelves find arc Ari
```
- Right: the same answer both times. Ari's scan has never left, and is `Edda bls 2-3.tif`. By rule 9,
  `find` never leads to a document that only later took a title along the way.
- Seen: `arc/S – Ö`, and "Ari is now Saga bls 2-3". That's the newcomer, and Ari's folder isn't
  printed. Such a name should be rare.

**4. Joining many folders that have a hidden file takes minutes.** File 1,000,000 scans with random
titles at `--limit 50`. Put an empty `.DS_Store` in each of the 28,751 folders, as browsing from a
Mac can, and run `init` again with `--limit 200`.
- Right: about as long as without those files, since NOTES.md says that hidden files are ignored.
- Seen: over five minutes, while any `find` has to wait. The time grows about as the square:

| Scans | Without hidden files | With them |
|-|-|-|
| 100,000 | 1.4 s | 5.9 s |
| 400,000 | 5.1 s | 65 s |
| 1,000,000 | 14 s | 316 s |

### For the owner to decide
I saw each of these. They follow the written rules, or no rule covers them, but they could hurt.
- **Should `init` refuse a folder inside an archive?** Given a range's folder by mistake, `find` says
  "isn't an archive yet, so run `shelves init` on it". After that, the real archive says that those
  scans aren't there, and its next `tidy` may move them to `(set aside)`, with a notice and exit 0.
- **Should `tidy` stop if the catalog doesn't fit the folders?** I put back a `.shelves` from before
  one `add`, which had added a level. `tidy` printed notices, set half of the scans aside and exited
  with 0, and `list` then showed no scans. Every file was still on the disk.
- **Should a book that the earlier build renamed one spread at a time be found by its old title?**
  After `Manntal bls 2-3` and `Manntal bls 4-5` became `Þing bls 2-3` and `Þing bls 4-5`, each old
  name leads on, but `find arc Manntal` says that it isn't there.
- **Is the initial P a page word before two years?** By the rule for spreads, `Jón P. 1802-1870.tif`
  and `Jón P. 1850-1911.tif` are now pages of `Jón`. Renaming the first renamed both, and `Jón.tif`.
- **Should `rename` look everywhere for pages?** One that was dragged into a distant range keeps the
  old title, with no warning. After a `tidy`, `find` of the old title prints only that page's folder,
  though it does give the new title on standard error. A `tidy` before the rename avoids that.
- **Should `add` see a loose scan of the same name?** With `Jón.tif` at the archive's top, where
  `find` sees it, adding another `Jón.tif` succeeds. The newcomer is filed, and it's the first that
  `tidy` then reports as the second.
- **Should `Thumbs.db` be ignored?** It counts as a scan. With one in two ranges, `tidy` and an `add`
  nearby report a second scan of that name, and exit with 1.

## 2027-01-07, a second review, at f070c7c
Four more bugs. The first loses data. The program is the same as in the review above.

**Tried,** on the built program, where that review didn't look:
- 3,000 drawn changes under `strace`, of which about 1,900 were stopped or refused. It injected full
  and failing disks, refusals, kills, and a disk that can't rename without replacing, as on NFS. Some
  archives were then changed by hand. Once the command and a `tidy` had been run again, no scan was
  lost, and `find` was right for each.
- 120 drawn sessions of `watch`, with changes by hand and other commands at once. None left work for
  a `tidy`. It also kept up with 400,000 scans, through changes of limit and 200,000 more dropped in.
- 18 levels of long labels, 50,000 source folders, 30,000 names in one command, 50,000 duplicates, and
  an `add` among eight callers of `find`. None took over 16 s.
- By hand: moves between disks, pages that are out during a rename, bare page numbers, Latin-1 and
  decomposed names, huge limits, and odd folders for `--to`.
- Still not tried: real power cuts, a user other than root, and a real NFS, exFAT or caseless disk.

### Bugs, worst first
Each starts with the given files in `arc`, and the same `init` as above.

**1. A move between disks cuts short a scan that's being written, and deletes the original.** The
files are `Ari.tif`, `Bára.tif`, `Gunna.tif`, `Lára.tif` and `Örn.tif`, and `$usb` is a folder on
another disk. Here one page is scanned again while a batch is being added.
```sh
for i in $(seq 10 49); do head -c 20M /dev/zero > "$usb/Saga p$i.tif"; done
shelves add arc "$usb" & sleep 0.2
{ echo first; sleep 15; echo second; } > "$usb/Saga p49.tif"
```
`remove` does the same, from a fresh start, even though the file was open before it began.
```sh
{ echo first; sleep 2; echo second; } > "arc/A – F/Ari.tif" &
sleep 1; shelves remove arc Ari.tif --to "$usb"
```
- Right: the scan is passed over, or arrives with both lines, as it does from `remove` on one disk.
  By rule 1 no scan is ever lost, and NOTES.md says that a file that's still open for writing isn't
  added.
- Seen: "Added 40 scans" or "Removed 1 scan", no warning, and exit 0. The only copy has just `first`,
  and the writer gets no error.
- `add` also did this to a file that was open from the start, when I had `strace` refuse its
  `F_SETLEASE`. By `stet doc io.is_open_for_writing`, Linux can't tell for another user's file or on
  a network disk, so this may be the usual case for a scanner's inbox.

**2. A former scan name follows a rename that its scan had no part in.** The files are `Ari p1.tif`,
`Ari p2.tif`, `Saga p1.tif` and `Örn.tif`.
```sh
shelves rename arc Ari Þór
shelves remove arc "Þór p1.tif" --to out
shelves rename arc Þór Edda                # renames only p2
shelves add arc out
shelves find arc "Ari p1.tif"
```
- Right: `arc/Þ – Ö`, and "Ari p1.tif is now Þór p1.tif", since that's where the scan is and what it's
  named. NOTES.md says "A former scan name leads to that scan".
- Seen: `arc/A – Z`, "Ari p1.tif is now Edda p1.tif", and that this isn't there. No file ever had
  that name.
- With `rename arc Þór Saga --merge` as the third line, it says "Ari p1.tif is now Saga p1.tif" and
  gives no warning. That's a different scan, which was never renamed. This is like bug 1 above, but
  here it's the cited document that's renamed again.

**3. `watch` doesn't file a replacement once the scan that it replaces has gone.** The files are
those of bug 1, and `shelves watch arc` is running.
```sh
echo better > arc/Lára.tif; sleep 3        # reported as a second scan of that name, which is right
shelves remove arc Lára.tif --to out; sleep 10
```
- Right: the new `Lára.tif` is filed in `G – Ö`, as a `tidy` then does. README.md says that `watch`
  keeps doing what `tidy` does, as it happens.
- Seen: it stays at the top, `list` doesn't count it, and `watch` says no more. In an archive of four
  ranges I put the replacement in a distant one, and deleted the old scan by hand. After 70 s, `find`
  still said that it wasn't there.

**4. With bare page numbers, a former title leads to another document's pages.** Give `init`
`--bare-page-numbers`. The files are `Ari.tif`, `Manntal 1801.tif`, `Þing_001.tif` and `Örn.tif`.
```sh
shelves rename arc Þing "Manntal 1703"
shelves remove arc "Manntal 1703_001.tif" --to out
shelves find arc Þing
```
- Right: that `Manntal 1703` isn't there. Its only page is in `out`.
- Seen: "Þing is now Manntal 1703", and "Manntal 1703 isn't there, but other pages of its document
  are". The page that it means is `Manntal 1801.tif`, which was never part of that document.

### For the owner to decide
I saw each of these. They follow the written rules, or no rule covers them, but they could hurt.
- **Should a rename be undone if the disk refuses the new name?** exFAT and Windows shares don't
  allow `?` or `:`. With `strace` refusing `Ari?.tif`, `rename arc Ari 'Ari?'` failed, and so did
  every later `tidy`, `add`, `rename` and `list`. The message names only the old file, and no way out.
- **Should a split keep a folder's permissions?** When a range with mode 700 split, some of its scans
  moved to a new folder with mode 755, which anyone can read.
- **Should a move between disks keep extended attributes?** It keeps the mode and the date, but drops
  those without a word.
- **Do `Ari p1.tif.md5` and `Ari p1.tif.xmp` belong with their scan?** They're a document of their own,
  so they were filed in another folder, and renaming `Ari` left them under the old name.
- **Is a scan's name the same however its accents are encoded?** If `Þóra p1.tif` has a separate
  accent, as from a Mac, then `find`, `remove` and `rename` all say that the typed name isn't there.
  `add` takes a second file that looks the same, and the document then can't be renamed.
- **Should `add` and `remove` finish a move that a kill left half done?** Between disks, or as on NFS,
  the scan is then in both places, and running the command again passes over it with exit 1. NOTES.md
  only says that of a power cut.
- **Should one range that's been replaced by a link stop the rest?** `tidy`, `list` and an `add` to
  the next range all exit with 2, though NOTES.md says that links are reported and left alone.
- **Should notices wait until the lock is released?** With 2,000 of them, `tidy arc 2>&1` into a pager
  that isn't reading kept `find` waiting until the pager ended.
