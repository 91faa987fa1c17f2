#!/bin/sh
# Runs the checks in this folder again, built as a press would build them. `stet test` gives a
# script a development build, which has no vector instructions and keeps every guard.
set -eu

built=$(mktemp -d)
trap 'rm -rf "$built"' EXIT

for name in long_roll reprints long_job; do
  stet build "test/$name.stet" -o "$built/$name"
  "$built/$name"
done
