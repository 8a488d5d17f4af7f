#!/bin/sh
# A program with any claim of its own has to prove each `proved require` that it can reach. So its
# release repeats most of the proofs of rebuilding, which can fail there though they pass here.
. importers/helpers.sh

copy_program importers/one_claim.stet
stet release
prints 'fetch user 7: name
------------------' out/main
