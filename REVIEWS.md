# Reviews

## 2027-01-07, of b550889

One small bug. No wrong height, note or list was found for a book that's filled in as README.md says.

### Bug: a FOLDER that ends in `/.` is refused
- **Input:** `cp -r example dike`, then `levelbook dike/.`. The same goes for `-n` and `--list`, and
  for `./.` or `"$PWD/."` inside the folder, as a script's `"$PWD/$1"` gives.
- **Right answer:** the report and exit code 0. It's the same folder as `dike`, `dike/` and `dike/./`,
  or `.` inside it, all of which work.
- **What it did:** it exited with 2, and printed a message that names no path:

      levelbook: (an invalid path, such as one with a name that's empty, . or .., or contains a slash): the path or the operation is invalid

### For the owner to decide
Each of these follows README.md or NOTES.md, but could hurt. All were seen, and the worst is first.
The first six exit with 0.

1. **A design height that slips into the height column is erased, and its low crest goes unnoted.**
   The row `C|0.5|0.5|50|||3.400||` got the height 3.3450 and no `LOW by 55.0 mm`. The only hint is
   `1 height changed, by up to -55.0 mm` in the report.
2. **A point named like `# 3` is a remark, and drops out of its route without a word.** With the
   example's K-1 renamed `# 1`, it kept its old height and left the report's low points. A turning
   point does the same if its two readings nearly agree, and the route gets another error and length.
3. **A survey can be left out without a word.** That happened with ramp.book renamed `ramp.book.txt`,
   moved to a hidden folder, and emptied. Only the report's count of routes falls. A folder whose only
   book is empty gives `0 routes`, though one with no books is refused.
4. **Names that look alike are different names.** With a no-break space after the `BM-101` in
   ramp.book, the check left the book and the report. A turning point spelled that way passes on an
   official mark. A second height for a mark, behind a byte-order mark as from joining two files, is
   ignored, and not refused as listed twice.
5. **A `marks.txt` that's cut short in its last number is used.** `BM-102 | 2.645`, cut from `2.6452`,
   changed the heights with no flag.
6. **A hard link to a book keeps the old heights,** with no flag.
7. **`levelbook --list dike > dike/marks.txt` loses the official heights.** The shell empties the file,
   and the run is then refused. README.md warns of this for `next/marks.txt`.
8. **A run that stops at a busy book prints no report** (exit code 3). The books that are left have
   old heights and no flag until the next run, which says `no height changed` of those that were
   saved. So the size of their changes is never reported.
9. **A NOT UPDATED loop isn't judged.** With a reading changed by 100 mm, the ramp said only
   `NOT UPDATED`, beside numbers that no longer follow from its readings.
10. **A lone `TP` is listed,** as in example/. If the next section has a turning point `TP` too, its
    run is refused with "TP is an official mark, so end the route here and start another". Following
    that advice would tie the route to the wrong point.

NOTES.md's open question still stands: `--list` leaves out the points of flagged routes, which the
ticket doesn't ask for. It does say so, and exits with 1.

### What was tried
- 1,200 generated networks with four revisions each, against a separate model in exact fractions. They
  had sights, checks, loops, `@`, errors exactly at the limit, both flags, CR LF, byte-order marks, and
  remarks that look like rows or aren't UTF-8. Every cell, list and exit code agreed, no other byte
  changed, and a second run changed nothing.
- 3,919 spellings of a number, and the largest numbers in the program's own three columns.
- 1.1 million names of one character each, listed and then used as the next folder's marks.
- Odd names for FOLDER and for books, links, pipes, UTF-16, a book twice, folders with their own marks
  inside another, and each file of the example cut at every byte.
- Four runs at once, signals during the saves, a book edited, removed or held open during a run, and a
  write that fails partway. No data was lost.
- 20,000 books (4 s), and 200,000 routes in a chain, in a circle and with ambiguous ends (each under 2 s).

Not tried: files that the user may not read or write, and a disk that ignores capitals.
