#!/bin/sh
# Runs the demo and the C tests.
set -eu
. hosts/c/build.sh

compile demo hosts/c/server.c
"$dist/demo" > "$dist/demo.out"
diff hosts/c/demo.expected "$dist/demo.out"

# A lost reply would leave a visitor waiting forever.
compile test_server hosts/c/server.c
timeout 120 "$dist/test_server"

compile test_load
timeout 120 "$dist/test_load"

compile test_server_load hosts/c/server.c
timeout 120 "$dist/test_server_load"
