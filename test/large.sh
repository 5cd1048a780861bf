#!/bin/sh
# Runs the built program on far more than a real archive holds: a long chain of dependent routes
# spread over many books, one very long route, and one stretch with very many sights.
set -eu
trap '[ $? = 0 ] || tail -n 5 out' EXIT

books=${BOOKS:-200}
routes_per_book=${ROUTES_PER_BOOK:-250}
long_route_points=${LONG_ROUTE_POINTS:-200000}
sights=${SIGHTS:-100000}

mkdir dike
awk -v books="$books" -v routes="$routes_per_book" -v points="$long_route_points" \
    -v sights="$sights" 'BEGIN {
  heading = "point|back|fore|distance|design|corr mm|height|note|remark"

  # Each route is a loop from the point that the one before it measured, and climbs 1 mm to its own.
  from = "A"
  for (book = books; book > 0; book--) {
    file = "dike/" book ".book"
    for (route = 0; route < routes; route++) {
      to = "P" (++count)
      print "route r" count "\n" heading > file
      print from "|1.001|||||||\n" to "|1|1|50|||||\n" from "||1.001|50|||||" > file
      from = to
    }
    close(file)
  }

  # The longest legs, the largest readings and the widest tolerance that a book may have.
  file = "dike/long.book"
  print "route long tolerance 1000\n" heading "\n" from "|100000|||||||" > file
  for (point = 1; point <= points; point++) print "T|100000|-100000|100000|100000||||" > file
  print "A||-100000|100000|||||" > file

  # Each point of the chain shares its name with a sight, and every other sight is a check on A.
  file = "dike/sights.book"
  print "route sights\n" heading "\nA|100000|||||||" > file
  for (sight = 1; sight <= sights / 2; sight++) {
    print "P" sight "||IS 100000||100000||||\nA||IS -100000||||||" > file
  }
  print "A||100000|50|||||" > file
}'

# The long route is far outside its tolerance, so each run exits with 1.
run_with_height() {
  echo "A | $1" > dike/marks.txt
  code=0
  "$PROGRAM" dike > out || code=$?
  [ "$code" = 1 ]
  tr -d , < out > counts
  grep -q "^$((books * routes_per_book + 2)) routes 1 out of tolerance 0 not updated" counts
  [ "$(grep -c 'A reads +200000000.0 mm from its official height$' out)" = "$((sights / 2))" ]

  # The chain's last point, where the long route starts, has followed the mark.
  height=$(awk -F '|' 'NR == 3 { print $7 + 0 }' dike/long.book)
  [ "$height" = "$(($1 + books * routes_per_book / 1000))" ]
}

run_with_height 1
run_with_height 2
run_with_height 2
grep -q 'no book needed a change' out

# The list has each point of the chain, and none of the long route. The next folder can read it all.
mkdir next
echo "A | 3" > dike/marks.txt
cksum dike/* > before
code=0
"$PROGRAM" --list dike > next/marks.txt 2> out || code=$?
[ "$code" = 1 ]
cksum dike/* | cmp - before
[ "$(wc -l < next/marks.txt)" -eq "$((books * routes_per_book))" ]
printf 'route next\n%s\nP1|1|||||||\nN|1|1|50|||||\nP2||0.999|50|||||\n' \
  'point|back|fore|distance|design|corr mm|height|note|remark' > next/next.book
"$PROGRAM" --list next > out
[ "$(cat out)" = 'N | 3.0010 | next.book:4' ]
