#!/bin/sh
# Checks which jobs the toy server's workers begin.
set -eu
. hosts/c/build.sh

compile test_workers hosts/c/server.c
timeout 300 "$dist/test_workers"
