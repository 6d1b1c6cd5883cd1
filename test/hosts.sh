#!/bin/sh
# Builds the library for C, and runs the C programs. It runs in the package's folder.
set -eu

stet build --lib c labqueue.stet -o dist/c

compile() {
  cc -O2 -Wall -Wextra -Werror -iquote dist/c "hosts/c/$1.c" dist/c/liblabqueue.a -pthread -o "dist/$1"
}

compile tests
dist/tests

# The server fails if a student is left unchecked.
compile lab_server
for seed in $(seq 100); do
  dist/lab_server "$seed" > dist/lab.txt || { echo "With seed $seed: $(tail -n 1 dist/lab.txt)"; exit 1; }
done
