#!/bin/sh
# However FOLDER is spelled, each kind of run has to do just what it does for the plainest spelling.
set -eu

reset() {
  rm -rf dike
  mkdir -p dike/east
  printf '%s\n' "$1" > dike/east/official.txt
  [ -z "$1" ] || ln -s east/official.txt dike/marks.txt
  printf 'route loop\n%s\nA|1.5|||||||\nP|0.5|0.5|50|||||\nA||1.5|50|||||\n' \
    'point|back|fore|distance|design|corr mm|height|note|remark' > dike/east/loop.book
}

# Prints all that comes of a run in the folder $1, with the other arguments.
outcome() {
  reset "$marks"
  (cd "$1" && shift && "$PROGRAM" "$@" 2>&1) && echo 'exit 0' || echo "exit $?"
  cat dike/east/loop.book
}

compare() {
  for option in -- -n --list; do
    outcome "$1" $option "$2" > expected
    grep -qx "exit $code" expected
    for ending in /. /./. /././.; do
      outcome "$1" $option "$2$ending" > got
      diff expected got || { echo "in $1: $option $2$ending"; exit 1; }
    done
  done
}

ln -s dike .link.
# With no marks, the message has the folder's name in it.
for marks in 'A | 1' ''; do
  code=$([ -n "$marks" ] && echo 0 || echo 2)
  for name in dike ./dike dike/ "$PWD/dike" "$PWD/./dike" dike/east/.. ./.link.; do
    compare . "$name"
  done
  compare dike .
  compare dike/east ..
done

code=2
compare . nowhere
