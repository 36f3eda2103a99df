# Reviews

## 2027-01-07, at abcf6c5
Four bugs. None loses or overwrites a scan. Three are wrong answers from `find` for a former name,
and one is a slow rearrangement.

**Tried,** on the built program:
- 1,834 drawn archives of pages and spreads, filed by the earlier build (32a2c87), and then changed
  by `add`, `remove`, `rename` and new limits, with about 5,200 real kills. No scan was lost, `find`
  was right for the names and titles that I sampled after each command, and a last `tidy` left every
  book whole and no folder crowded.
- By hand: odd spreads and titles, titles that are reused, links, pipes, a second disk, a name of 255
  bytes, adding an archive to itself, one archive inside another, a catalog that's cut short or out
  of date, `watch` through a link and beside other commands, and a million scans.
- Not tried: power cuts, a user other than root, and a disk that ignores case.

### Bugs, worst first
Each starts with the given files in `arc`, and
`init arc --alphabet aábcdðeéfghiíjklmnoópqrstuúvwxyýzþæö --limit 3`.

**1. After a merge, a former scan name leads to a different scan, with no warning.** The files are
`Ari p1.tif`, `Ari p2.tif` and `Lára p1.tif`.
```sh
shelves rename arc Ari Þór
shelves rename arc Lára Þór --merge        # refused, as both have a p1
shelves remove arc "Þór p1.tif" --to out
shelves rename arc Lára Þór --merge
shelves find arc "Ari p1.tif"
```
- Right: that the scan has left the archive, since it's in `out`. NOTES.md says "A former scan name
  leads to that scan". The exception for namesakes is about `add`, and nothing was added.
- Seen: `arc/A – Ö`, and "Ari p1.tif is now Þór p1.tif". That file is the former `Lára p1.tif`, so
  whoever follows the citation reads the wrong page.

**2. A document that has come back is said to have left.** The files are `Ari p1.tif`, `Gunna.tif`,
`Lára p1.tif` and `Örn.tif`.
```sh
shelves rename arc Ari Þór
shelves remove arc "Þór p1.tif" --to out
shelves rename arc Lára Þór                # a mistake
shelves rename arc Þór Lára                # which is undone
shelves add arc out
shelves find arc Ari
```
- Right: `arc/L – Ö`, and "Ari is now Þór". By rule 9, a document that leaves, and whose title is
  later added again, counts as the same one. README.md says that its former titles lead to whatever
  was added.
- Seen: `arc/A – K`, and "Ari became Þór, but that document has left the archive", though the very
  same file is in `arc/L – Ö`.

**3. A former title leads to an unrelated document that was added later.** The files are `Ari.tif`,
`Bára.tif` and `Örn.tif`. The earlier build runs `init`, with `--limit 2`, and then
`rename arc Ari "Saga bls 2-3"`. This build does the rest.
```sh
shelves rename arc Saga Edda
shelves find arc Ari                       # arc/A – R, "Ari is now Edda bls 2-3", which is right
touch "Saga bls 2-3 p1.tif" && shelves add arc "Saga bls 2-3 p1.tif"
shelves find arc Ari
```
- Right: the same answer both times. Ari's scan has never left, and is `Edda bls 2-3.tif`. By rule 9,
  `find` never leads to a document that only later took a title along the way.
- Seen: `arc/S – Ö`, and "Ari is now Saga bls 2-3". That's the newcomer, and Ari's folder isn't
  printed. Such a name should be rare.

**4. Joining many folders that have a hidden file takes minutes.** File 1,000,000 scans with random
titles at `--limit 50`. Put an empty `.DS_Store` in each of the 28,751 folders, as browsing from a
Mac can, and run `init` again with `--limit 200`.
- Right: about as long as without those files, since NOTES.md says that hidden files are ignored.
- Seen: over five minutes, while any `find` has to wait. The time grows about as the square:

| Scans | Without hidden files | With them |
|-|-|-|
| 100,000 | 1.4 s | 5.9 s |
| 400,000 | 5.1 s | 65 s |
| 1,000,000 | 14 s | 316 s |

### For the owner to decide
I saw each of these. They follow the written rules, or no rule covers them, but they could hurt.
- **Should `init` refuse a folder inside an archive?** Given a range's folder by mistake, `find` says
  "isn't an archive yet, so run `shelves init` on it". After that, the real archive says that those
  scans aren't there, and its next `tidy` may move them to `(set aside)`, with a notice and exit 0.
- **Should `tidy` stop if the catalog doesn't fit the folders?** I put back a `.shelves` from before
  one `add`, which had added a level. `tidy` printed notices, set half of the scans aside and exited
  with 0, and `list` then showed no scans. Every file was still on the disk.
- **Should a book that the earlier build renamed one spread at a time be found by its old title?**
  After `Manntal bls 2-3` and `Manntal bls 4-5` became `Þing bls 2-3` and `Þing bls 4-5`, each old
  name leads on, but `find arc Manntal` says that it isn't there.
- **Is the initial P a page word before two years?** By the rule for spreads, `Jón P. 1802-1870.tif`
  and `Jón P. 1850-1911.tif` are now pages of `Jón`. Renaming the first renamed both, and `Jón.tif`.
- **Should `rename` look everywhere for pages?** One that was dragged into a distant range keeps the
  old title, with no warning. After a `tidy`, `find` of the old title prints only that page's folder,
  though it does give the new title on standard error. A `tidy` before the rename avoids that.
- **Should `add` see a loose scan of the same name?** With `Jón.tif` at the archive's top, where
  `find` sees it, adding another `Jón.tif` succeeds. The newcomer is filed, and it's the first that
  `tidy` then reports as the second.
- **Should `Thumbs.db` be ignored?** It counts as a scan. With one in two ranges, `tidy` and an `add`
  nearby report a second scan of that name, and exit with 1.
