#!/bin/sh
# Builds the library for C, and runs the C programs. It runs in the package's folder.
set -eu

stet build --lib c labqueue.stet -o dist/c

compile() {
  cc -O2 -Wall -Wextra -Werror -iquote dist/c "$1" dist/c/liblabqueue.a -pthread -o "dist/$(basename "$1" .c)"
}

compile hosts/c/tests.c
dist/tests

sed -n '/^```c$/,/^```$/p' README.md | sed '1d;$d' > dist/example.c
compile dist/example.c
printed=$(dist/example)
[ "$printed" = "$(printf 'Go to bench 11\nGo to bench 12')" ] || { echo "README.md's example printed: $printed"; exit 1; }

# The server fails if a student is left unchecked. Its checks really take 2 minutes on average.
compile hosts/c/lab_server.c
late_count=0
for sheet in ungraded graded; do
  for habit in wait revise; do
    for guess in 1 2 3; do
      for seed in $(seq 100); do
        status=0
        dist/lab_server "$seed" "$guess" "$habit" "$sheet" > dist/lab.txt || status=$?
        case "$status $guess $sheet" in
          "0 "*) ;;
          # A guess of half the true length is trusted after ten checks, when it's still too short
          # and 110 are left. That makes a few labs late, as README.md says.
          "1 1 graded") late_count=$((late_count + 1)) ;;
          *) echo "lab_server $seed $guess $habit $sheet: $(tail -n 1 dist/lab.txt)"; exit 1 ;;
        esac
      done
    done
  done
done

[ "$late_count" -le 7 ] || { echo "$late_count graded labs with a short guess were late"; exit 1; }
