#!/bin/sh
# Runs the restart example, with each shift in a process of its own.
set -eu

station=$(mktemp -d)
trap 'rm -rf "$station"' EXIT

stet build demo/shifts.stet --dev -o "$station/shifts"
cd "$station"

wrong() {
  echo "$1" >&2
  exit 1
}

# A run with these wires has to succeed, and print just the labels of these branches.
prints() {
  printed=$(./shifts $1) || wrong "the run with $1 failed"
  expected=$(for branch in $2; do echo "label: $branch"; done)
  [ "$printed" = "$expected" ] || wrong "the run with $1 printed '$printed', not '$expected'"
}

# A run with these wires has to fail, and give this reason.
fails() {
  code=0
  ./shifts $1 2> reason || code=$?
  [ "$code" -eq 1 ] || wrong "the run with $1 exited with $code"
  grep -qF "$2" reason || wrong "the run with $1 said '$(cat reason)', not '$2'"
}

prints radio dash
prints 'radio horn' trunk

# A finished harness is refused, and the message says how to start the next.
cp harness.bookmark before
fails 'radio horn' 'this harness is finished. To start the next, remove harness.bookmark' > output
[ ! -s output ] || wrong 'a finished harness printed a label'
cmp before harness.bookmark
rm harness.bookmark
prints 'radio horn' 'dash trunk'

# Until then, a wire may be reported again.
rm harness.bookmark
prints radio dash
prints radio ''
prints 'horn radio' trunk

head -c 100 harness.bookmark > part
mv part harness.bookmark
fails radio "this text isn't a whole bookmark"

# An unknown wire ends the run, and the reports before it stay saved.
rm harness.bookmark
fails 'radio aerial horn' "there's no wire named aerial" > output
[ "$(cat output)" = 'label: dash' ] || wrong "the run with aerial printed '$(cat output)'"
prints horn trunk

# A label that couldn't be written is still due.
rm harness.bookmark
fails radio "the label of dash couldn't be written" > /dev/full
prints 'radio horn' 'dash trunk'

# The reports before it stay saved.
rm harness.bookmark
fails 'horn radio' 'the disk is full' > /dev/full
prints radio 'trunk dash'

# Two runs at once print each label once between them.
for try in $(seq 100); do
  rm harness.bookmark
  ./shifts radio > first &
  ./shifts horn > second || wrong "the run with horn failed in try $try"
  wait $! || wrong "the run with radio failed in try $try"
  printed=$(sort first second | tr '\n' ' ')
  [ "$printed" = 'label: dash label: trunk ' ] || wrong "try $try printed '$printed'"
done
