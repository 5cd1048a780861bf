# What the scripts share. Each runs in an empty folder, with the built program in $PROGRAM.

# new_dike HEIGHT starts a case afresh, with the mark A at this height and a loop that's not filled in.
# The loop's point P is 1 m above A.
new_dike() {
  rm -rf dike
  mkdir dike
  echo "A | $1" > dike/marks.txt
  cat > blank <<'BOOK'
route loop
point | back | fore | distance | design | corr mm | height | note | remark
A     | 1.5  |      |          |        |         |        |      |
P     | 0.5  | 0.5  | 50       | 1.995  |         |        |      | crest
A     |      | 1.5  | 50       |        |         |        |      |
BOOK
  cp blank dike/loop.book
}

# Runs a command, saves what it prints in the files out and err, and checks its exit code.
expect_exit() {
  expected_code=$1
  shift
  code=0
  "$@" > out 2> err || code=$?
  if [ "$code" != "$expected_code" ]; then
    echo "$*: expected exit code $expected_code, but got $code: $(cat err)"
    exit 1
  fi
}

expect_text() {
  grep -qF -- "$2" "$1" || { echo "expected '$2' in $1, but got: $(cat "$1")"; exit 1; }
}

# A run on the dike has to print just this message, and leave the loop as it was.
expect_refusal() {
  expect_exit 2 "$PROGRAM" dike
  echo "levelbook: $1" | diff - err
  diff /dev/null out
  diff blank dike/loop.book
}
