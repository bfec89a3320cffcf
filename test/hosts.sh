#!/bin/sh
# Runs the demo, README.md's example and the C tests.
set -eu
. hosts/c/build.sh

compile demo hosts/c/server.c
"$dist/demo" > "$dist/demo.out"
diff hosts/c/demo.expected "$dist/demo.out"

awk '/^```$/ { exit } is_code { print } /^```c$/ { is_code = 1 }' README.md > "$dist/example.c"
cc -O2 -iquote "$dist/c" "$dist/example.c" "$dist/c/librenditions.a" -pthread -o "$dist/example"
printed=$("$dist/example")
grep -qxF "    $printed" README.md

# A lost reply would leave a visitor waiting forever.
compile test_server hosts/c/server.c
timeout 120 "$dist/test_server"

compile test_load
timeout 120 "$dist/test_load"

compile test_server_load hosts/c/server.c
timeout 120 "$dist/test_server_load"
