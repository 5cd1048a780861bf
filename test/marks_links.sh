#!/bin/sh
# Tries every chain of one or two steps from marks.txt, with each way to write a link. It needs the
# built program, since the runtime prints a message of its own when a link leads out of the folder.
set -eu

followed='plain dotted by_linked_folder by_subfolder'
refused='absolute out_and_back down_and_up hidden by_outside_folder'

cat > blank <<'END'
route loop
point | back | fore | distance | design | corr mm | height | note | remark
A     | 1.5  |      |          |        |         |        |      |
A     |      | 1.5  | 50       |        |         |        |      |
END
echo "levelbook: marks.txt: this is a link that can't be followed;" \
  "put a copy of the file in its place" > refusal

new_dike() {
  rm -rf dike
  mkdir -p dike/sub
  cp blank dike/loop.book
  echo 'A | 1.2345' > dike/official
  can_be_followed=true
}

# link FROM WAY TO makes the name FROM in dike lead to the name TO.
link() {
  case $2 in
    plain) target=$3 ;;
    dotted) target=.//$3 ;;
    by_linked_folder) target=$1.here/$3; ln -s . "dike/$1.here" ;;
    by_subfolder) target=sub/$1.up; ln -s "../$3" "dike/$target" ;;
    absolute) target=$PWD/dike/$3 ;;
    out_and_back) target=../dike/$3 ;;
    down_and_up) target=sub/../$3 ;;
    hidden) target=.$1; ln -s "$3" "dike/$target" ;;
    by_outside_folder) target=$1.out/$3; ln -s ../dike "dike/$1.out" ;;
  esac
  ln -s "$target" "dike/$1"
  case " $refused " in *" $2 "*) can_be_followed=false ;; esac
  case $3 in missing | marks.txt) can_be_followed=false ;; esac
}

# The run either uses the marks, or prints just the refusal and changes nothing.
check() {
  code=0
  "$PROGRAM" dike > out 2> err || code=$?
  if $can_be_followed; then
    [ "$code" = 0 ] && [ ! -s err ] && grep -qF '| 1.2345 |' dike/loop.book && return
  else
    [ "$code" = 2 ] && [ ! -s out ] && cmp -s refusal err && cmp -s blank dike/loop.book && return
  fi
  echo "$1: exit code $code: $(cat err)"
  exit 1
}

for end in official missing marks.txt; do
  for first in $followed $refused; do
    new_dike
    link marks.txt "$first" "$end"
    check "$first to $end"

    for second in $followed $refused; do
      new_dike
      link marks.txt "$first" hop
      link hop "$second" "$end"
      check "$first, then $second to $end"
    done
  done
done
