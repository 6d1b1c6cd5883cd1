#!/bin/sh
# Builds the library for C, and runs the C programs. It runs in the package's folder.
set -eu

stet build --lib c labqueue.stet -o dist/c

compile() {
  cc -O2 -Wall -Wextra -Werror -iquote dist/c "hosts/c/$1.c" dist/c/liblabqueue.a -pthread -o "dist/$1"
}

compile tests
dist/tests

# The server fails if a student is left unchecked. Its checks really take 2 minutes on average.
compile lab_server
for habit in wait revise; do
  for guess in 1 2 3; do
    for seed in $(seq 100); do
      dist/lab_server "$seed" "$guess" "$habit" > dist/lab.txt ||
        { echo "lab_server $seed $guess $habit: $(tail -n 1 dist/lab.txt)"; exit 1; }
    done
  done
done
