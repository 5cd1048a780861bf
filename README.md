# Dike Level Book Updater

`levelbook` recalculates the heights in surveyors' field books when a reference mark is revised. It
spreads each route's closing error in proportion to distance, follows the new heights into the
surveys that depend on them, and notes the crest points that are below design height.

A *route* is leveled from one point of known height to another, or back to the same one. At each
setup, the surveyor reads a staff on the point behind and on the point ahead. A *turning point* is a
point between the route's ends that's read from both sides, first ahead and then behind, so that it
carries the height on to the next setup. The *closing error* is the measured height of the route's
last point less its known height. If that's larger than the route's tolerance allows, the route is
flagged, and no other survey gets a height from it.

    levelbook [--dry-run] [--list] FOLDER

FOLDER holds the official heights, in `marks.txt`, and the field books, which are the files named
`*.book` in it or below it. When a mark is revised, change its height in `marks.txt` and run the
command. It updates the books in place, and leaves their readings and remarks as they are. With
`--dry-run` (`-n`), it only prints the report. With `--list`, it only prints
[a list of heights](#a-list-of-heights-for-the-next-section).

**Don't edit the files during a run,** and read [what to watch for](#what-to-watch-for) before you
rely on the results.

## Try it

Run these commands in the project's top folder. They build the program as `tmp/main`, copy the
example, lower one of its marks by 4 mm and update the copy's books:

    stet build
    rm -rf tmp/dike
    cp -r example tmp/dike
    sed 's/2.6452/2.6412/' example/marks.txt > tmp/dike/marks.txt
    tmp/main tmp/dike

The last command prints this report:

    north.book:2: route crest: error +5.0 mm, limit 6.0 mm; 5 heights changed, by up to -4.0 mm
    north.book:6:   K-1 is 5.0 mm below design height
    north.book:8:   CR-2 is 35.0 mm below design height
    ramp.book:2: route ramp: error -1.0 mm, limit 4.4 mm; 5 heights changed, by up to -3.2 mm
    ramp.book:5:   R-1 is 0.7 mm below design height
    ramp.book:8:   BM-101 reads -2.0 mm from its official height
    2 routes, 0 out of tolerance, 0 not updated; 3 crest points below design height
    updated north.book
    updated ramp.book

| Exit code | Meaning |
|-|-|
| 0 | Every route is within tolerance. There may be low crest points. |
| 1 | The run finished, but a route is outside tolerance. |
| 2 | The command line or a file has a mistake, or the folder can't be used. No book was changed. |
| 3 | A book couldn't be saved, even if a route is also outside tolerance, or the report couldn't be printed. Mend the cause and run it again. |
| 141 | The report's reader went away, as with `head`. The books were dealt with before that. |

A book that can't be saved, such as one that's read-only or open in another program, is left as it
is. The others are still saved, with the heights that they'd have got anyway. The whole report is
printed, with an `updated` line for just the books that were saved, and standard error names each
book that still needs its change. A dry run doesn't find out whether a book can be saved.

## What to watch for

- **An edit during a run can be lost.** A book isn't replaced if someone has saved it since it was
  read, or if a program has it open for writing. But only Linux reports the latter, and only for your
  own files on a local disk. An edit in the instant before the book is replaced is lost in any case.
- **A row whose point is named like `# 1` is a remark,** and drops out of its route without a word.
  A name like `#1`, with no space, is refused.
- **A book is left out if it's been emptied, or renamed as in `ramp.book.txt`.** Only the report's
  count of routes shows it, so check that count.
- **A `marks.txt` that's cut short in its last number isn't noticed.** If `2.6452` has become `2.645`,
  that's the height that's used. Nor is a `marks.txt` noticed if it's saved during a run, which goes
  on with the heights that it has read.
- **A design height that slips into the `height` column is overwritten.** The point then has no design
  height, so it's never noted as low.
- **A subfolder that can't be read, such as `lost+found`, stops the run.** So keep the books in a
  folder of their own, and not at the top of a disk.
- **A `TP` that `--list` prints becomes an official mark of the next folder.** It then clashes with any
  turning point `TP` there, and that folder's run is refused. Take the line out of the list, or rename
  one of the points. Don't end the route there, as the message advises, unless it's the same point.

## The files

In both kinds of file, a line that starts with `# ` is a remark. `marks.txt` gives each mark's name,
its height in meters and, if you like, a remark:

    BM-101 | 2.3450 | bolt in the sluice wall

The name of a mark, a point or a route may not contain a character that shows as a plain space or not
at all: U+00A0, U+00AD, U+2000 to U+200F, U+2028 to U+202F, U+205F, U+2060, U+3000 or U+FEFF. The
run is refused, with the line and the character's code. A file may still start with a byte-order
mark, and a remark may hold anything. Other names that look alike remain different names, such as
`BM-101` with a hyphen and `BM–101` with a dash.

A book has any number of routes, each with a title, this heading, and a row for each point:

    route crest tolerance 12
    point  | back  | fore     | distance | design | corr mm | height | note                        | remark
    BM-101 | 1.523 |          |          |        |         | 2.3450 |                             |
    CR-1   | 0.812 | 0.411    | 50       | 3.455  |    -0.2 | 3.4568 |                             | by the stile
    K-1    |       | IS 0.845 |          | 3.425  |         | 3.4232 | LOW by 1.8 mm               | rut
    K-2    |       | IS 0.830 |          | 3.425  |         | 3.4382 |                             |
    CR-2   | 0.500 | 0.900    | 150      | 3.400  |    -0.6 | 3.3682 | LOW by 31.8 mm              | sheep track
    BM-102 |       | 1.2228   | 50       |        |    -0.2 | 2.6452 | error +1.0 mm, limit 6.0 mm |

- The route's name is one word, which no other route in the folder has. `tolerance 12` allows a
  closing error of 12 mm × √(length in km). That's also the default.
- `back` and `fore` are the staff readings on that point, `distance` is the way from the point
  before, and `design` is a crest point's design height. All are in meters, with a decimal point.
- The program fills `corr mm`, `height` and `note`, so leave those empty in a new route. The
  correction is that of the stretch from the point before.
- The first and last points are official marks, or turning points between the ends of another route.
  They may be the same point. If several routes measured it, name one, as in `CR-2 @ crest`.
- A turning point may not be on an official mark, which would then have two heights. End the route
  there and start another, or read the mark as an intermediate sight.

K-1 and K-2 are *intermediate sights*, read from the setup between CR-1 and CR-2:

- A sight has `IS` in capitals, one or more spaces and its reading in the `fore` cell. It has no back
  reading, no distance and no `@`, and isn't a route's first or last row. Any number may stand between
  two points. The second point's distance and correction are still from the first, so CR-2's are from
  CR-1.
- Its height is that of the point before the sights, plus that point's back reading, less its own
  reading, plus the whole correction of the stretch. Its own `corr mm` cell is left empty, so that
  the column still cancels the closing error. Otherwise it's updated, noted and reported as any row
  is, and it has no effect on the others.
- No survey may start or end on a sight, since no closing error checks its reading. So a sight may
  share its name with any point.
- A sight may be on an official mark, as a check. It gets its measured height, a `check` note and a
  line in the report, as in example/ramp.book. The official height still holds everywhere else, and a
  check never flags a route or changes the exit code.

| Note | Meaning |
|-|-|
| `LOW by 31.8 mm` | The height in this row is that far below the design height. |
| `check +1.2 mm` | This sight is on an official mark. That's the height in its row less today's official height. |
| `OUT OF TOLERANCE` | The route's closing error is too large. It still gets new heights and notes, but don't rely on them. No other survey gets them. |
| `NOT UPDATED` | The route depends on one that's outside tolerance, directly or through others. Its numbers are the old ones. |
| `OUT OF TOLERANCE and NOT UPDATED` | The same, and the route was outside tolerance itself when it got those numbers. Don't rely on them. |

Only FOLDER's own `marks.txt` counts. A file or a link of that name in a subfolder, at any depth and
in any mix of capitals, stops the run, even if its heights agree or it has no books beside it. Each
one is named. Merge the two, rename that one, or run the subfolder by itself. A `Marks.TXT`, or any
other mix of capitals, beside FOLDER's own `marks.txt` stops the run in the same way.

Hidden files and folders are passed over. Links aren't followed, so one that could leave a survey
out stops the run: a book that's a link, and any link whose target isn't a relative path to something
visible in FOLDER. To have such a link passed over, start its name with a dot.

FOLDER's `marks.txt` is the one link that's followed, if it leads by relative paths to a visible file
in FOLDER. If it can't be followed, the run stops: put a copy of the file in its place.

## A list of heights for the next section

In place of the report, `levelbook --list FOLDER` prints the heights of the turning points between
the routes' ends. It can serve as another folder's `marks.txt`, just as it's printed. For example/,
that's:

    CR-1 | 3.4568 | north.book:5
    CR-2 | 3.3682 | north.book:8
    R-1 | 3.4025 | ramp.book:5
    TP | 2.7507 | ramp.book:7

- The heights are those that a run would enter from today's `marks.txt`, even if the books haven't
  been updated yet. The lines go by their books' names, compared byte by byte, and then by line.
- A route's first and last rows aren't listed, and nor are intermediate sights. With no point to
  list, the list is empty.
- A name that several turning points in the folder share is left out, since two marks can't share a
  name. A sight of the same name doesn't count.
- A route that's `OUT OF TOLERANCE` or `NOT UPDATED` gives no heights, so its points are left out
  too. A line on standard error says so, and the exit code is 1.
- It changes no file, with or without `--dry-run`. Mistakes are refused as in a dry run, and the exit
  codes are the same.

A shell's `> next/marks.txt` empties that file even if the run is refused, and drops any other marks
that it had. To keep those, print the list to another file first.

## What's proved, checked and tested

What's proved holds for every input, and what's tested has only been tried on some. `stet prove`
checks the proofs, and `stet test --scripts` runs the tests.

The proofs run from the bytes that are read to the bytes that are saved. Finding the files is only
tested, and so is all that's printed, including the list. Apart from *Refusing*, the proofs cover a
run that doesn't refuse its input or panic. To read them, start at `plan` in src/update.stet and
`update_books` in src/main.stet. src/layout.stet says what they mean by a row, a cell and a remark.

**Proved:**
- *One list of marks.* No height is worked out if the search of FOLDER finds a `marks.txt` in a
  subfolder that isn't hidden, or one in other capitals beside FOLDER's own.
- *Reading.* Every row of a book is in a route, if it has all eight bars and doesn't start with `#`.
  The marks are just those in `marks.txt`. Each name and number comes from its own column, and the
  tolerance from the route's title. A number is read at its value, but that's proved only when it's
  written with all its decimals, as in the reading `1.5230` or the distance `50.000`.
- *Linking.* Every route is calculated once, after those that it depends on. Each end is tied to the
  official mark that its row names, or else to the only turning point that fits the name, and never
  to a sight.
- *Following.* A route is recalculated just when each of its ends is an official mark, or a point of
  a recalculated route within tolerance. It then uses their new heights. Any other route keeps its
  numbers.
- *Adjusting.* In every recalculated route, the corrections cancel the closing error exactly. The
  heights follow from the readings and the corrections, from the one known height to the other. Up
  to any point, the corrections add up to within 0.05 mm of that point's exact share by distance. No
  correction makes the error worse, and with no error they're all 0.
- *Sights.* In a recalculated route, a sight gets the height that's described above, and an empty
  `corr mm` cell. Its height differs from that at the end of its stretch by exactly the difference
  of their readings. A sight has no part in its route's closing error, or in the correction, height
  or note of the route's other rows.
- *Flagging.* A route is within tolerance just when its closing error, up or down, is at most its
  tolerance × √(length in km). A row is flagged just when its route is outside tolerance or not
  updated, and old numbers keep their `OUT OF TOLERANCE`.
- *Notes.* A row has a `LOW by` note just when it has a height below its design height. It has a
  `check` note just when it's a sight on an official mark and has a height. Both give the right
  amount.
- *Writing.* Each point's row gets that point's correction, height and note. If a later run reads
  the row, it gets the same two numbers and the same `OUT OF TOLERANCE`.
- *Your data.* Nothing in a book changes but the `corr mm`, `height` and `note` cells of its rows.
  In a point's row, a correction or a note is only overwritten if it's spelled as the program spells
  them. Any number in the `height` cell may be overwritten, even one that you put there.
- *Saving.* A book is only saved with the contents that were worked out for it, and only after all
  have been worked out. It isn't saved if the system has just reported it open for writing. No other
  code replaces or removes a file, and neither a dry run nor `--list` saves one. Once the saving has
  begun, every book that was read and needs a change is tried, whatever became of the others. If a
  save fails, the exit code is 3. An update that exits with 0 has flagged no route, and has saved
  every one of those books.
- *Choosing points for `--list`.* It chooses just the turning points that share their name with no
  other, are in a recalculated route within tolerance, and have a height within 100 km of 0. It
  takes for each the height that an update would enter in its row, and that row would get no flag.
  If it exits with 0, no route is flagged.
- *Refusing.* A run that's refused, with exit code 2, has saved no book.

**Also checked on every save:** Separate code makes sure that nothing changes but those three cells.
It's proved that the check permits just that, and that whatever is saved meets it.

**Only tested:**
- The command line is read, every subfolder is searched, the books and `marks.txt` are opened, and
  links are followed or refused, all as described above.
- Each book is replaced in one step, but not all books together. After a crash some may be old and
  some new, and the next run finishes the work. The tests simulate kills, power cuts, failing disks,
  an edit during a run and two runs at once.
- Correct files are accepted, including those that the program wrote. The proofs would still hold if
  it refused them.
- A number in any other spelling, such as `1.523`, `50` or `+.5`, is read at its value. That's most of
  the numbers in a real book, and the other proofs take them as the program read them.
- A row with too few bars, or a point named `#3`, is refused and not passed over.
- The other mistakes are refused too, such as a wrong heading, a turning point on an official mark, a
  sight with a distance or an unseen character in a name.
- A refusal names each file's first mistake, and a stray line in place of the rows around it.
- Changing a sight changes no other row in any book, over a whole run. The proofs cover one route at a
  time.
- A tie is rounded to the even tenth, the heading keeps its words, and the three columns line up.
- `--list` prints each chosen point once, in order, with its name, height and place. Another folder
  accepts those lines as its marks, and `--list` refuses just what a dry run does.
- The report, including its `updated` lines, and the messages are right. A book whose save fails is
  left as it was. When no save has failed, the right one of the exit codes 1, 2 and 3 is given.

Whole runs are also compared with a plain model, on generated networks.
