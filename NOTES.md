# Notes

## Open questions about the spec
- **What makes two files pages of one document?** The spec doesn't say. Here a page is a name that
  ends in a page word and a number, as `Manntal 1703 p12.tif` does. A bare number isn't a page unless
  the archive asks for that, or `scan_00001.tif` and all that follow it would be one document.
- **Is a range disturbed when the range around it splits or joins?** Here it isn't. It keeps its
  label, its folder and its files, but its path changes, since the folder above it does. Paths that
  never change would let scans that arrive in order make the folders deeper without end.
- **When are neighbors thin?** Here, when one is empty, or both together fill at most two thirds of
  the limit. The margin keeps one scan that comes and goes from splitting and joining them each time.

## Rules that must always hold
1. No scan is ever lost, overwritten or renamed, even if the power fails.
2. Every possible name belongs to exactly one range on each level, in the archive's alphabet order.
3. The pages of one document are filed in one folder, even if they alone exceed the limit.
4. No other folder is left with more scans or ranges than the limit.
5. Adding a scan leaves alone every range that needs no splitting or joining.
6. A lookup gives the folder that a scan is really in, even after an interrupted rearrangement.
7. A split or a join leaves the largest part where it is, and a change of levels moves only folders.
