#!/bin/sh
# Checks the memory of 200 top tens, which takes about a minute. Run it from the project's top.
set -e
stet build test/memory.stet -o tmp/memory
tmp/memory 200
