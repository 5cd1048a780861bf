#!/bin/sh
# Tests the output and exit codes of the built program, $PROGRAM. It runs in an empty folder.
set -eu

# Runs a command, saves what it prints in the files out and err, and checks its exit code.
expect_exit() {
  expected_code=$1
  shift
  code=0
  "$@" > out 2> err || code=$?
  if [ "$code" != "$expected_code" ]; then
    echo "$*: expected exit code $expected_code, but got $code: $(cat err)"
    exit 1
  fi
}

expect_text() {
  grep -qF -- "$2" "$1" || { echo "expected '$2' in $1, but got: $(cat "$1")"; exit 1; }
}

mkdir dike
printf 'A | 1.000\n' > dike/marks.txt
cat > dike/loop.book <<'END'
route loop
point | back | fore | distance | design | corr mm | height | note | remark
A     | 1.5  |      |          |        |         |        |      |
P     | 0.5  | 0.5  | 50       | 1.995  |         |        |      | crest
A     |      | 1.5  | 50       |        |         |        |      |
END
chmod 640 dike/loop.book

expect_exit 0 "$PROGRAM" dike
expect_text dike/loop.book '| 2.0000 |'

printf 'A | 0.990\n' > dike/marks.txt
expect_exit 0 "$PROGRAM" dike/
expect_text dike/loop.book '| 1.9900 | LOW by 5.0 mm '
expect_text out '3 heights changed, by up to -10.0 mm'

# A save keeps the book's permissions, and leaves nothing behind.
ls -l dike/loop.book > listing
expect_text listing 'rw-r-----'
[ "$(ls -A dike | tr '\n' ' ')" = 'loop.book marks.txt ' ]

# A book that can't be replaced is refused, and not passed over.
ln -s loop.book dike/link.book
expect_exit 2 "$PROGRAM" dike
expect_text err link.book
expect_text err 'symbolic link'
rm dike/link.book
mkfifo dike/pipe.book
expect_exit 2 "$PROGRAM" dike
expect_text err pipe.book
rm dike/pipe.book

# A survey in a linked folder would keep its old heights, so the run is refused and changes nothing.
# The program can't tell a photo from such a folder.
printf 'A | 0.980\n' > dike/marks.txt
cp dike/loop.book before
mkdir elsewhere dike/.attic dike/2026
touch photo.jpg
ln -s ../elsewhere dike/.hop
for target in ../../elsewhere "$PWD/elsewhere" ../../unmounted ../../photo.jpg ../.attic ../.hop; do
  ln -s "$target" dike/2026/linked
  expect_exit 2 "$PROGRAM" dike
  expect_text err "2026/linked: this link may lead to books that wouldn't be updated"
  [ "$(wc -l < err)" -eq 1 ]
  cmp before dike/loop.book
  rm dike/2026/linked
done

# These links hide no book, and none of them has a book read twice.
mv dike/loop.book dike/2026/
for target in 2026 . marks.txt gone linked; do
  ln -s "$target" dike/linked
  expect_exit 0 "$PROGRAM" dike
  expect_text out '1 route,'
  rm dike/linked
done
mv dike/2026/loop.book dike/
expect_text dike/loop.book '| 1.9800 |'

# A link named marks.txt in a subfolder is a second list of marks, wherever it leads.
printf 'A | 0.975\n' > dike/marks.txt
cp dike/loop.book before
for target in ../marks.txt gone ../../elsewhere "$PWD/dike/marks.txt"; do
  ln -s "$target" dike/2026/marks.txt
  expect_exit 2 "$PROGRAM" dike
  expect_text err "2026/marks.txt: only FOLDER's own marks.txt counts"
  [ "$(wc -l < err)" -eq 1 ]
  [ ! -s out ]
  cmp before dike/loop.book
  rm dike/2026/marks.txt
done

# That stays so if the folder's own marks.txt is a link to the other list.
for other in 2026/marks.txt Marks.TXT; do
  mv dike/marks.txt "dike/$other"
  ln -s "$other" dike/marks.txt
  expect_exit 2 "$PROGRAM" dike
  expect_text err "$other: only FOLDER's own marks.txt counts"
  cmp before dike/loop.book
  rm dike/marks.txt
  mv "dike/$other" dike/marks.txt
done

# A marks.txt that's a link which can't be followed gets one line, with advice that works.
mv dike/marks.txt dike/2026/official.txt
for place in elsewhere dike/.attic; do cp dike/2026/official.txt $place/marks.txt; done
expect_marks_link_refused() {
  ln -s "$1" dike/marks.txt
  expect_exit 2 "$PROGRAM" dike
  expect_text err "marks.txt: this is a link that can't be followed; put a copy of the file in its place"
  [ "$(wc -l < err)" -eq 1 ]
  [ ! -s out ]
  cmp before dike/loop.book
  rm dike/marks.txt
}
expect_marks_link_refused ../elsewhere/marks.txt
expect_marks_link_refused "$PWD/dike/2026/official.txt"
expect_marks_link_refused "$PWD/elsewhere/marks.txt"
expect_marks_link_refused .attic/marks.txt
ln -s ../elsewhere dike/office
expect_marks_link_refused office/marks.txt
rm dike/office

# A relative link to a visible file is followed.
ln -s 2026/official.txt dike/marks.txt
expect_exit 0 "$PROGRAM" dike
expect_text dike/loop.book '| 1.9750 |'
rm dike/marks.txt

# What another program goes on to write to a book that it has open isn't lost.
printf 'A | 0.970\n' > dike/marks.txt
exec 3>> dike/loop.book
code=0
"$PROGRAM" dike > out 2> err 3>&- || code=$?
echo '# Seepage at P.' >&3
exec 3>&-
expect_text dike/loop.book 'Seepage at P.'
[ "$code" = 3 ]
expect_text err 'loop.book still needs its change; close the program that has it open'
expect_text out '1 route,'
expect_exit 0 "$PROGRAM" dike
expect_text dike/loop.book '| 1.9700 |'
expect_text dike/loop.book 'Seepage at P.'

expect_exit 2 "$PROGRAM" missing
expect_text err 'no such file or folder'
expect_exit 2 "$PROGRAM" ''
expect_exit 2 "$PROGRAM" dike/loop.book

expect_exit 0 "$PROGRAM" --help
expect_text out usage
expect_text out --list
