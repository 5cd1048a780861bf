#!/bin/sh
# Tries the links and pipes behind which a book could be passed over. No case depends on another.
set -eu
. "$(dirname "$0")/helpers.sh"

# A book that's a link can't be replaced, so it's refused.
new_dike 1.000
ln -s loop.book dike/link.book
expect_exit 2 "$PROGRAM" dike
expect_text err link.book
expect_text err 'symbolic link'

# So is a book that's a pipe.
new_dike 1.000
mkfifo dike/pipe.book
expect_exit 2 "$PROGRAM" dike
expect_text err pipe.book

# A survey in a linked folder would keep its old heights, so the run is refused and changes nothing.
# The program can't tell a photo from such a folder.
mkdir elsewhere
touch photo.jpg
advice='put what it leads to in its place, or start its name with a dot'
for target in ../../elsewhere "$PWD/elsewhere" ../../unmounted ../../photo.jpg ../.attic ../.hop; do
  new_dike 0.980
  mkdir dike/.attic dike/2026
  ln -s ../elsewhere dike/.hop
  ln -s "$target" dike/2026/linked
  expect_refusal "2026/linked: this link may lead to books that wouldn't be updated; $advice"
done

# These links hide no book, and none of them has a book read twice. A hidden link may lead anywhere.
for target in 2026 . marks.txt gone linked; do
  new_dike 0.980
  mkdir -p dike/2026 elsewhere
  mv dike/loop.book dike/2026/
  ln -s ../elsewhere dike/.hop
  ln -s "$target" dike/linked
  expect_exit 0 "$PROGRAM" dike
  expect_text out '1 route,'
  expect_text dike/2026/loop.book '| 1.9800 |'
done
