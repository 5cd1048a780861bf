#!/bin/sh
# Tests the built program's saves, output and exit codes. No case depends on another.
set -eu
. "$(dirname "$0")/helpers.sh"

# A run fills in the heights, and the next follows a revision.
new_dike 1.000
expect_exit 0 "$PROGRAM" dike
expect_text dike/loop.book '| 2.0000 |'
echo 'A | 0.990' > dike/marks.txt
expect_exit 0 "$PROGRAM" dike/
expect_text dike/loop.book '| 1.9900 | LOW by 5.0 mm '
expect_text out '3 heights changed, by up to -10.0 mm'

# A save keeps the book's permissions, and leaves nothing behind.
new_dike 1.000
chmod 640 dike/loop.book
expect_exit 0 "$PROGRAM" dike
expect_text out 'updated loop.book'
ls -l dike/loop.book > listing
expect_text listing 'rw-r-----'
[ "$(ls -A dike | tr '\n' ' ')" = 'loop.book marks.txt ' ]

# What another program goes on to write to a book that it has open isn't lost.
new_dike 0.970
exec 3>> dike/loop.book
(exec 3>&-; expect_exit 3 "$PROGRAM" dike)
echo '# Seepage at P.' >&3
exec 3>&-
expect_text dike/loop.book 'Seepage at P.'
expect_text err 'loop.book still needs its change; close the program that has it open'
expect_text out '1 route,'
expect_exit 0 "$PROGRAM" dike
expect_text dike/loop.book '| 1.9700 |'
expect_text dike/loop.book 'Seepage at P.'

# FOLDER has to be a folder.
new_dike 1.000
expect_exit 2 "$PROGRAM" missing
expect_text err 'no such file or folder'
expect_exit 2 "$PROGRAM" ''
expect_exit 2 "$PROGRAM" dike/loop.book

# The help has the options.
expect_exit 0 "$PROGRAM" --help
expect_text out usage
expect_text out --list
