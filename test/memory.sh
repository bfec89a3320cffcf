#!/bin/sh
# Checks the sharer's memory after 100 crowds. slow/memory.sh has 1,000.
set -eu
. hosts/c/build.sh

compile test_memory
timeout 300 "$dist/test_memory" 100
