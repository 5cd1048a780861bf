# Notes

## Open questions
None.

## Rules that must always hold
1. My raw readings and remarks never change. The owner accepts one exception: an edit that's saved
   in the instant before a book is replaced is lost.
2. The corrections along a route cancel its closing error exactly, in tenths of a millimeter, so the
   route ends on the known height.
3. Each stretch of a route takes a share of the closing error in proportion to its distance.
4. A route outside tolerance is flagged for as long as those heights are in its book, and no other
   survey gets a new height from it.
5. A survey that starts or ends on a recalculated point uses that point's new height.
6. Every crest point below its design height has a `LOW by` note, and no other point has one.
7. A mistake in my files changes no book, and nor does any other run that's refused. A crash never
   leaves half a book.
8. No book gets its heights from one marks file while another is passed over in silence, whether
   that's in a subfolder that isn't hidden, or beside it in other capitals.
9. Adding, removing or misreading an intermediate sight never changes another row's correction,
   height or note, in any book. So no survey starts or ends on a sight, and a check flags no route.
10. In a recalculated route, a sight's height differs from that of the point that ends its stretch by
    exactly the difference of their readings.
11. What `--list` prints can serve as another folder's `marks.txt`, just as it's printed.
12. A listed height is the one that a run would enter in that point's row.
13. `--list` changes no file.
14. A book that can't be saved, for whatever reason, stays untouched and is never reported as updated.
    It holds up no other book, even one that depends on it. The exit code is 3, even if the report's
    reader went away. The owner accepts one exception to "untouched": if the disk fails just after a
    book is replaced, it may show its new heights. A power cut could take those back, so it's still
    named as needing its change, and the next run makes that last.
15. A refusal names each file's first mistake: of those that the file shows by itself, the one on the
    earliest line. Those include a route's name that's used twice in one book, but not an end that's
    unknown, ambiguous or in a circle. No route is judged as if it ended at a stray line.

## Other rules

### Heights and notes
- Every run works from the readings, so a corrected reading is followed just as a revised mark is.
- The running total of the corrections is rounded to the nearest tenth, and a tie to the even one.
- While a route is `NOT UPDATED`, its closing error isn't judged, even if it's a loop, whose error
  needs no height. A sight there keeps its numbers even if its reading is changed, including a
  correction left from when it was a turning point. A new row gets no height, and only the flag
  `NOT UPDATED`.
- A check that agrees exactly says `check 0.0 mm`.

### What the files may hold
- Numbers are never rounded as they're read. A reading or a height has up to 4 decimals, a distance
  3 and a tolerance 1.
- To keep the arithmetic from overflowing, a reading, an official or design height and the distance
  between two points are at most 100 km, and a tolerance at most 1000. A distance is above 0.
  Readings may be negative, as from an inverted staff.
- A name is matched exactly, including its case. It's UTF-8, without `|`, `@` or control characters.
  A remark may be in any encoding that extends ASCII.
- Text in the correction or note column that the program wouldn't have written is refused. That
  includes a correction with no height beside it, and a check in a row that isn't a sight, even if it
  once was. So is anything but a number in the height column.
- Lines end with LF or CR LF.
- A route runs to the next line of the form `route NAME` or `route NAME tolerance MM`. Blank lines and
  remarks aside, any other line without a bar is a stray, and so is one that's ruled with dashes. A
  line of that form, such as `route closed`, is a stray only if a row with a fore reading comes next.

### Refusals
- An unknown or ambiguous end, a mark that's listed twice, and routes that depend on each other in a
  circle are mistakes, which stop the whole run. So is a folder with no books.
- Other marks files are reported before any mistake in the files, and those in subfolders even if
  FOLDER has no `marks.txt`. Once all the files can be read, every mistake in the names is reported.
- A line is named only if it's wrong however the later ones are mended. So a row with no back reading
  counts as a mistake only if a later turning point shows that its route goes on. Just before a stray
  line, no row is judged as a route's last, and a table with a stray line isn't called too short.

### The folder
- The program touches nothing outside FOLDER, and can't see what's there. So a link is judged by its
  target's text. One that stays in the folder is passed over even if it leads to nothing. One with a
  `..` after a name stops the run, since that name may be a link too.
- A `marks.txt` that's a link can't be followed if any link on its way would stop the run, or if it
  leads to nothing or in a circle. Nor may it lead to another marks file, such as `east/marks.txt`.
- A `Marks.TXT` with no `marks.txt` beside it is FOLDER's own on a disk that ignores capitals. On any
  other, `marks.txt` is reported as missing. A folder that's named `marks.txt` doesn't count as marks.
- A second run on the same folder waits for the first.

### What's written and printed
- A book that needs no change isn't rewritten, and `marks.txt` never is.
- A book is replaced by a new file, so a hard link to it keeps the old heights.
- The program's three columns are padded to line up, in the heading too.
- The report lists a route after those that it depends on. Its last line counts a route with both
  flags as not updated, and counts a low crest point once for each row that gives its design height.
- `--list` leaves out a shared name even if the points that share it are in one route, or if all but
  one of them are in flagged routes.
- When `--list` leaves out a height that's more than 100 km from 0, which `marks.txt` would refuse
  (rule 11), that doesn't change the exit code.
