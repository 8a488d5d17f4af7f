#!/bin/sh
# Runs depths.stet where the stack is smaller than native code's.
set -e
stet run --js test/depths.stet
stet run --wasm test/depths.stet
stet run --wasm --release test/depths.stet
