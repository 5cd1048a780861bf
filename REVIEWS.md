# Reviews

## 2027-01-07, of b550889

One small bug. No wrong height, note or list was found for a book that's filled in as README.md says.

### Bug: a FOLDER that ends in `/.` is refused
- **Input:** `cp -r example dike`, then `levelbook dike/.`. The same goes for `-n` and `--list`, and
  for `./.` or `"$PWD/."` inside the folder, as a script's `"$PWD/$1"` gives.
- **Right answer:** the report and exit code 0. It's the same folder as `dike`, `dike/` and `dike/./`,
  or `.` inside it, all of which work.
- **What it did:** it exited with 2, and printed a message that names no path:

      levelbook: (an invalid path, such as one with a name that's empty, . or .., or contains a slash): the path or the operation is invalid

### For the owner to decide
Each of these follows README.md or NOTES.md, but could hurt. All were seen, and the worst is first.
The first six exit with 0.

1. **A design height that slips into the height column is erased, and its low crest goes unnoted.**
   The row `C|0.5|0.5|50|||3.400||` got the height 3.3450 and no `LOW by 55.0 mm`. The only hint is
   `1 height changed, by up to -55.0 mm` in the report.
2. **A point named like `# 3` is a remark, and drops out of its route without a word.** With the
   example's K-1 renamed `# 1`, it kept its old height and left the report's low points. A turning
   point does the same if its two readings nearly agree, and the route gets another error and length.
3. **A survey can be left out without a word.** That happened with ramp.book renamed `ramp.book.txt`,
   moved to a hidden folder, and emptied. Only the report's count of routes falls. A folder whose only
   book is empty gives `0 routes`, though one with no books is refused.
4. **Names that look alike are different names.** With a no-break space after the `BM-101` in
   ramp.book, the check left the book and the report. A turning point spelled that way passes on an
   official mark. A second height for a mark, behind a byte-order mark as from joining two files, is
   ignored, and not refused as listed twice.
5. **A `marks.txt` that's cut short in its last number is used.** `BM-102 | 2.645`, cut from `2.6452`,
   changed the heights with no flag.
6. **A hard link to a book keeps the old heights,** with no flag.
7. **`levelbook --list dike > dike/marks.txt` loses the official heights.** The shell empties the file,
   and the run is then refused. README.md warns of this for `next/marks.txt`.
8. **A run that stops at a busy book prints no report** (exit code 3). The books that are left have
   old heights and no flag until the next run, which says `no height changed` of those that were
   saved. So the size of their changes is never reported.
9. **A NOT UPDATED loop isn't judged.** With a reading changed by 100 mm, the ramp said only
   `NOT UPDATED`, beside numbers that no longer follow from its readings.
10. **A lone `TP` is listed,** as in example/. If the next section has a turning point `TP` too, its
    run is refused with "TP is an official mark, so end the route here and start another". Following
    that advice would tie the route to the wrong point.

NOTES.md's open question still stands: `--list` leaves out the points of flagged routes, which the
ticket doesn't ask for. It does say so, and exits with 1.

### What was tried
- 1,200 generated networks with four revisions each, against a separate model in exact fractions. They
  had sights, checks, loops, `@`, errors exactly at the limit, both flags, CR LF, byte-order marks, and
  remarks that look like rows or aren't UTF-8. Every cell, list and exit code agreed, no other byte
  changed, and a second run changed nothing.
- 3,919 spellings of a number, and the largest numbers in the program's own three columns.
- 1.1 million names of one character each, listed and then used as the next folder's marks.
- Odd names for FOLDER and for books, links, pipes, UTF-16, a book twice, folders with their own marks
  inside another, and each file of the example cut at every byte.
- Four runs at once, signals during the saves, a book edited, removed or held open during a run, and a
  write that fails partway. No data was lost.
- 20,000 books (4 s), and 200,000 routes in a chain, in a circle and with ambiguous ends (each under 2 s).

Not tried: files that the user may not read or write, and a disk that ignores capitals.

## 2027-01-07, a second review, of e2a59b7

The code is the same as above. Two small bugs, both in which mistake a refusal names. Each run exits
with 2 and changes no book, as it should. No wrong height, note, report or list was found. The bug
with a FOLDER that ends in `/.` is still there.

### Bug 1: a stray line in a table gets a correct row blamed
- **Input:** a copy of example/, with the `# ` left off the remark in line 6 of ramp.book, so that it
  reads `The staff was wiped here.`
- **Right answer:** a message about `ramp.book:6`. That's the file's only mistake, and NOTES.md says
  that each file's first mistake is reported.
- **What it did:** it blamed R-1, a correct turning point in the middle of the route, and never
  mentioned line 6:

      ramp.book:5: a route's last point has no back reading

  To satisfy that message, a surveyor deletes R-1's raw reading `1.310`. Only then is line 6 named.
- **Other places:** in north.book, a line `Windy here.` after K-1 gave `north.book:6: a route can't
  start or end with an intermediate sight`. A line of dashes under the heading gave `north.book:2:
  the route crest needs at least two points`, and `Observer: Jan` under the title gave
  `north.book:2: the route crest has no table`.

### Bug 2: the mistake that's reported isn't always the file's first
- **Input:** a copy of example/, with `0,812` for `0.812` in line 5 of north.book, and `0,830` for
  `0.830` in line 7.
- **Right answer:** line 5, by the same rule in NOTES.md.
- **What it did:** it named only line 7. Likewise, too few bars in line 8 were named in place of a
  `0,411` in line 5, and in marks.txt a `#3 | 2.0` in line 2 in place of an `A | 1,5` in line 1.
  What it names is a real mistake, so this does little harm.

### For the owner to decide
These add to the ten above. None breaks a stated rule. All were seen, and the worst is first.

1. **One read-only book stops every book after it, on every run.** With a read-only `2019.book` that
   needed new heights, north.book and ramp.book kept their old ones, with no flag and no report. The
   run exits with 3 and says `access is denied (0 updated, 3 to go; run again to finish)`, but running
   again does the same. A dry run says `would update 2019.book`, and exits with 0. A colleague's book
   that you may not write stops a run too. Root replaces a read-only book without a word.
2. **A `marks.txt` that's saved during a run goes unnoticed.** The run went on to save heights from the
   old marks, and exited with 0. README.md's "don't edit during a run" stands in a paragraph on books.
3. **The advice for an ambiguous end can lead nowhere.** A route `a` that starts on the ramp's `TP`,
   and has a `TP` of its own, is told to `choose one, as in "TP @ a"`. That's then refused as a
   circle, and `TP @ ramp` is what works.
4. **A run that has waited 10 s for the folder advises ending the other run.** It prints `waiting for
   the lock on d/: end the run that has it`, and some words on WASI, on standard error. Waiting is
   enough, and it then finishes correctly.
5. **A subfolder that can't be read stops the run,** even `lost+found` where FOLDER is a disk's top.

### What was tried
- Permissions, with root's capabilities dropped so that modes apply: read-only and unreadable books,
  marks and subfolders, and books of another owner or group. No book was passed over in silence.
  Modes, access lists and attributes were kept. A colleague's writable book becomes yours.
- 900 histories of 15 runs each against a separate model, which also gave the report's whole text.
  Between runs, rows were added and removed, sights and turning points swapped, routes extended and
  moved to other books, and marks, readings, designs and tolerances changed, in flagged routes too.
  Every report, dry run, list, cell and exit code agreed.
- 15,000 damaged copies of the example. None panicked or changed a reading or a remark, `--list` and a
  dry run refused just what a run did, and a second run changed nothing.
- Closed, full and non-blocking outputs, misspelled options, FOLDER through links, `..` and hidden
  folders, a 255-byte name, 600 subfolders with 64 open files allowed, and other files coming and
  going during 3,000 runs. A book 6,000 bytes down a path is refused, with exit code 2.
- A route of a million points, its list as another folder's marks, and 200,000 photos (each under 2 s).

Still not tried: a disk that ignores capitals, and a network disk.
