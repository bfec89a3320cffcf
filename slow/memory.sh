#!/bin/sh
# Checks the sharer's memory after 1,000 crowds. Run it in the package's folder.
set -eu
. hosts/c/build.sh

compile test_memory
timeout 900 "$dist/test_memory" 1000
