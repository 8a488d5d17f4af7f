#!/bin/sh
# Runs depths.stet where the stack is smaller than native code's, with README.md's limit for each.
set -e
stet run --js test/depths.stet
stet run --js --release test/depths.stet
stet run --wasm test/depths.stet -- 200
stet run --wasm --release test/depths.stet -- 200
