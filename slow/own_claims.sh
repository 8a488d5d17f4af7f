#!/bin/sh
# The package's proofs also pass in a program that imports it. Passing in its own folder doesn't
# show that. Run this from the package's folder after changing a claim or a proof.
. importers/helpers.sh

copy_program importers/own_claims.stet
release_prints '[{"name":"Ann"},{}]
fetch user 8: name'
stet prove deps
