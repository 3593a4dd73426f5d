#!/bin/sh
# Builds the library for C, and runs the C tests, the examples in README.md and the sample planner.
set -e

stet build --lib c pour.stet -o dist/c

# Quantities are 64 bits wide, but C makes a small constant an int, and arithmetic on that overflows
# without a warning. So any constant that the library exports has to be as wide as they are.
for name in $(sed -n 's/^export const \([a-z0-9_]*\).*/pour_\1/p' pour.stet src/*.stet); do
  echo "_Static_assert(sizeof $name >= sizeof(int64_t), \"$name is too narrow\");" |
    cc -fsyntax-only -include dist/c/pour.h -x c -
done

awk '/^```/ { file = /c$/ ? "dist/example" ++count ".c" : ""; next } file { print > file }' README.md
for source in hosts/c/*.c dist/example1.c dist/example2.c; do
  program=dist/$(basename "$source" .c)
  cc -O2 -Wall -Wextra -Werror -iquote dist/c "$source" dist/c/libpour.a -pthread -lm -o "$program"
done

dist/tests
dist/speed_tests

printed=$(dist/example1 && dist/example2)
if [ "$printed" != 'Wait 48 minutes
Mix 1000 liters at minute 0
Mix 1000 liters at minute 54' ]; then
  printf 'the examples in README.md printed:\n%s\n' "$printed" >&2
  exit 1
fi

sheet=$(dist/planner_tests)
for ending in \
  'The wall is 0.50 m3 short, though enough was ordered. Truck 9 was the first to take concrete back.' \
  'INCOMPLETE: the plant closes too soon for another load.' \
  'INCOMPLETE: tie 0 stops even the smallest load.' \
  'INCOMPLETE: even the smallest load would be too old to place.'; do
  if ! echo "$sheet" | grep -qxF "$ending"; then
    printf 'planner_tests never printed "%s":\n%s\n' "$ending" "$sheet" >&2
    exit 1
  fi
done

# Expects the planner, with some arguments, to exit with a status and print a text so many times.
expect() {
  arguments=$1 wanted_status=$2 wanted_count=$3 text=$4 status=0
  sheet=$(dist/planner $arguments 2>&1) || status=$?
  count=$(echo "$sheet" | grep -cF "$text" || true)
  if [ "$status" != "$wanted_status" ] || [ "$count" != "$wanted_count" ]; then
    printf 'planner %s exited with %s and printed "%s" %s times:\n%s\n' \
      "$arguments" "$status" "$text" "$count" "$sheet" >&2
    exit 1
  fi
}

expect 20 0 1 'The form is full.'
expect 20 0 1 'Truck 41 takes back 2.20 m3'

# Cold concrete needs pauses, and warm concrete sets before the last truck comes.
expect 3 0 6 PAUSE
expect 3 0 0 SEAM
expect 32 0 0 PAUSE
expect 32 0 1 'SEAM at 4926 mm'

expect 0 1 1 'too warm or too cold'
expect 500 1 1 Celsius
expect warm 2 1 usage

# The wall holds 37.8 m3. Cold concrete waits for the ties, and warm concrete for the first truck.
expect --order 0 1 'Order 38.00 m3 of mix 0 at 20 C:'
expect --order 0 1 '06:35:00  mix 8.00 m3 for truck 41, on site 07:00:00 (no sooner, for the plant)'
expect --order 0 1 'The order is complete.'
expect --order 0 1 'Truck 41 takes back 0.20 m3'
expect '--order 3' 0 2 'no sooner, for tie 0'
expect '--order 3' 0 1 'The form is full.'
expect '--order 35' 0 1 '07:47:01  mix 6.00 m3 for truck 41, on site 08:12:01 (no sooner, for a truck)'

expect '--order 0' 1 1 'the supply is too warm or too cold'
expect '--order 500' 1 1 Celsius
expect '--order 20 20' 2 1 usage
