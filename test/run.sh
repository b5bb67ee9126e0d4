#!/bin/sh
# Tries the built program, $PROGRAM, on real files. It runs in an empty folder.
set -eu

# Runs the program, saves what it prints in the files out and err, and checks its exit code.
expect_exit() {
  expected_code=$1
  shift
  code=0
  "$PROGRAM" "$@" > out 2> err || code=$?
  if [ "$code" != "$expected_code" ]; then
    echo "$*: expected exit code $expected_code, but got $code: $(cat err)"
    exit 1
  fi
}

expect_text() {
  grep -qF -- "$2" "$1" || { echo "expected '$2' in $1, but got: $(cat "$1")"; exit 1; }
}

expect_exit 0 --help
expect_text out usage
expect_exit 0 compare --help
expect_text out --short

# Renderers often deliver a hold as links to its first frame.
mkdir linked
printf 'P6 1 1 255\nabc' > linked/1.ppm
ln -s 1.ppm linked/2.ppm
expect_exit 0 list linked
[ "$(wc -l < out)" -eq 2 ]
[ "$(cut -d ' ' -f 2- out | uniq | wc -l)" -eq 1 ]

# A link out of the folder could pass off the approved frame as the new one.
mkdir borrowed
ln -s ../linked/1.ppm borrowed/1.ppm
expect_exit 2 compare linked borrowed
expect_text err borrowed/1.ppm

# A pipe with a frame's name is refused, and isn't waited for.
mkdir piped
mkfifo piped/1.ppm
expect_exit 2 list piped
expect_text err 1.ppm
