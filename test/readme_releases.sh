#!/bin/sh
# Each of README.md's examples can be released as a program of its own, and prints what's shown.
. importers/helpers.sh

for number in $(seq "$(grep -c '^```stet' README.md)"); do
  new_program "example$number" "$(readme_block stet "$number")"
  release_prints "$(readme_block text "$number")"
  skipped_our_proofs
  stet prove
  stet prove --thorough
done
