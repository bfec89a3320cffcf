#!/bin/sh
# Checks the speed of turns when many requests are queued for one photo.
set -eu
. hosts/c/build.sh

compile test_turns
timeout 600 "$dist/test_turns"
