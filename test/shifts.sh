#!/bin/sh
# Runs the README's example of a restart, with each shift in a process of its own.
set -eu

station=$(mktemp -d)
trap 'rm -rf "$station"' EXIT
stet build demo/shifts.stet --dev -o "$station/shifts"
cd "$station"

[ "$(./shifts radio)" = 'label: dash' ]
[ "$(./shifts radio horn)" = 'label: trunk' ]
printed=$(./shifts radio horn)
[ -z "$printed" ]

head -c 100 harness.bookmark > part
mv part harness.bookmark
if report=$(./shifts radio 2>&1); then
  echo "part of a bookmark was accepted"
  exit 1
fi

echo "$report" | grep "this text isn't a whole bookmark"
