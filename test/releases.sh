#!/bin/sh
# A program that imports the package can be released, whichever calls it uses, and without
# waiting for the package's proofs.
. importers/helpers.sh

repeat() { for _ in $(seq "$2"); do printf %s "$1"; done; }

copy_program importers/only_adding.stet
release_prints 'user 7'
skipped_our_proofs

copy_program importers/every_call.stet
release_prints 'user 7
user 8
{"id":7,"name":"Ann"}
{}
fetch user 8: name'
skipped_our_proofs

copy_program importers/chains.stet
release_prints "$(repeat '{"friends":[' 90){}$(repeat ']}' 90)
fetch user 90: friends
400 users are too deep"
skipped_our_proofs

copy_program importers/paging_by_total.stet
release_prints '{"comments":[{"body":"a"},{"body":"b"}]}
fetch post 1: comments
{"comments":[{"body":"a"},{"body":"b"},{"body":"c"},{"body":"d"}]}
fetch post 1: comments
{"comments":[{"body":"a"},{"body":"b"},{"body":"c"},{"body":"d"},{"body":"e"}]}'
skipped_our_proofs
stet prove
stet prove --thorough
