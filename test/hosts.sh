#!/bin/sh
# Builds the library for C, and runs the C tests, the example in README.md and the sample planner.
set -e

stet build --lib c pour.stet -o dist/c

# Quantities are 64 bits wide, but C makes a small constant an int, and arithmetic on that overflows
# without a warning. So any constant that the library exports has to be as wide as they are.
for name in $(sed -n 's/^export const \([a-z0-9_]*\).*/pour_\1/p' pour.stet src/*.stet); do
  echo "_Static_assert(sizeof $name >= sizeof(int64_t), \"$name is too narrow\");" |
    cc -fsyntax-only -include dist/c/pour.h -x c -
done

sed -n '/^```c$/,/^```$/p' README.md | grep -v '^```' > dist/example.c
for source in hosts/c/tests.c hosts/c/planner.c hosts/c/planner_tests.c dist/example.c; do
  program=dist/$(basename "$source" .c)
  cc -O2 -Wall -Wextra -Werror -iquote dist/c "$source" dist/c/libpour.a -pthread -o "$program"
done

dist/tests

printed=$(dist/example)
if [ "$printed" != 'Wait 48 minutes' ]; then
  printf 'the example in README.md printed:\n%s\n' "$printed" >&2
  exit 1
fi

sheet=$(dist/planner_tests)
ending='The wall is 0.50 m3 short, though enough was ordered. Truck 9 was the first to take concrete back.'
if ! echo "$sheet" | grep -qxF "$ending"; then
  printf 'for a load that goes back, the planner printed:\n%s\n' "$sheet" >&2
  exit 1
fi

# Expects the planner, at a temperature, to exit with a status and print a text so many times.
expect() {
  temperature=$1 wanted_status=$2 wanted_count=$3 text=$4 status=0
  sheet=$(dist/planner "$temperature" 2>&1) || status=$?
  count=$(echo "$sheet" | grep -cF "$text" || true)
  if [ "$status" != "$wanted_status" ] || [ "$count" != "$wanted_count" ]; then
    printf 'planner %s exited with %s and printed "%s" %s times:\n%s\n' \
      "$temperature" "$status" "$text" "$count" "$sheet" >&2
    exit 1
  fi
}

expect 20 0 1 'The form is full.'
expect 20 0 1 'Truck 41 takes back 2.20 m3'

# Cold concrete needs pauses, and warm concrete sets before the last truck comes.
expect 3 0 6 PAUSE
expect 3 0 0 SEAM
expect 32 0 0 PAUSE
expect 32 0 1 'SEAM at 4926 mm'

expect 0 1 1 'too warm or too cold'
expect 500 1 1 Celsius
expect warm 2 1 usage
