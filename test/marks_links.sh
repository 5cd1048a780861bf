#!/bin/sh
# Tries links that are named marks.txt. It needs the built program, since the runtime prints a
# message of its own when a link leads out of the folder. No case depends on another.
set -eu
. "$(dirname "$0")/helpers.sh"
trap '[ $? = 0 ] || ls -lAR dike' EXIT

followed='plain dotted by_linked_folder by_subfolder'
refused='absolute out_and_back down_and_up hidden by_outside_folder'

cannot_follow="marks.txt: this is a link that can't be followed; put a copy of the file in its place"
only_own="only FOLDER's own marks.txt counts; merge the two,"
in_subfolder="$only_own rename this one, or run the subfolder by itself"

# Starts a case with a dike whose marks have been moved to this path.
new_dike_with_marks_at() {
  new_dike 1.2345
  mkdir -p dike/sub "$(dirname "$1")"
  mv dike/marks.txt "$1"
  can_be_followed=true
}

expect_marks_used() {
  expect_exit 0 "$PROGRAM" dike
  diff /dev/null err
  expect_text dike/loop.book '| 1.2345 |'
  expect_text dike/loop.book '| 2.2345 |'
}

# link FROM WAY TO makes the name FROM in dike lead to the name TO.
link() {
  case $2 in
    plain) target=$3 ;;
    dotted) target=.//$3 ;;
    by_linked_folder) target=$1.here/$3; ln -s . "dike/$1.here" ;;
    by_subfolder) target=sub/$1.up; ln -s "../$3" "dike/$target" ;;
    absolute) target=$PWD/dike/$3 ;;
    out_and_back) target=../dike/$3 ;;
    down_and_up) target=sub/../$3 ;;
    hidden) target=.$1; ln -s "$3" "dike/$target" ;;
    by_outside_folder) target=$1.out/$3; ln -s ../dike "dike/$1.out" ;;
  esac
  ln -s "$target" "dike/$1"
  case " $refused " in *" $2 "*) can_be_followed=false ;; esac
  case $3 in missing | marks.txt) can_be_followed=false ;; esac
}

check_chain() {
  if $can_be_followed; then expect_marks_used; else expect_refusal "$cannot_follow"; fi
}

# These are all the chains of one or two steps from marks.txt, with each way to write a link.
for end in official missing marks.txt; do
  for first in $followed $refused; do
    new_dike_with_marks_at dike/official
    link marks.txt "$first" "$end"
    check_chain

    for second in $followed $refused; do
      new_dike_with_marks_at dike/official
      link marks.txt "$first" hop
      link hop "$second" "$end"
      check_chain
    done
  done
done

# A relative link to a visible file in a subfolder is followed.
new_dike_with_marks_at dike/2026/official.txt
ln -s 2026/official.txt dike/marks.txt
expect_marks_used

# A link by a full path isn't, and nor is one to a file that's hidden or outside the folder.
expect_link_refused() {
  new_dike_with_marks_at "$1"
  ln -s "$2" dike/marks.txt
  expect_refusal "$cannot_follow"
}
expect_link_refused dike/2026/official.txt "$PWD/dike/2026/official.txt"
expect_link_refused elsewhere/marks.txt "$PWD/elsewhere/marks.txt"
expect_link_refused elsewhere/marks.txt ../elsewhere/marks.txt
expect_link_refused dike/.attic/marks.txt .attic/marks.txt

# If the way out is through another link, it's still marks.txt that's named.
new_dike_with_marks_at elsewhere/marks.txt
ln -s ../elsewhere dike/office
ln -s office/marks.txt dike/marks.txt
expect_refusal "$cannot_follow"

# A link named marks.txt in a subfolder is a second list of marks, wherever it leads.
for target in ../marks.txt gone ../../elsewhere "$PWD/dike/marks.txt"; do
  new_dike 0.975
  mkdir -p dike/2026 elsewhere
  ln -s "$target" dike/2026/marks.txt
  expect_refusal "2026/marks.txt: $in_subfolder"
done

# A second list is refused even if the folder's own marks.txt is a link to it.
new_dike_with_marks_at dike/2026/marks.txt
ln -s 2026/marks.txt dike/marks.txt
expect_refusal "2026/marks.txt: $in_subfolder"

new_dike_with_marks_at dike/Marks.TXT
ln -s Marks.TXT dike/marks.txt
expect_refusal "Marks.TXT: $only_own or rename this one"
