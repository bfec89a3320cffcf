#!/bin/sh
# Builds the library for C, and runs the demo and the C tests. It runs in the package's folder.
set -eu

stet build --lib c renditions.stet -o dist/c

compile() {
  name=$1
  shift
  cc -O2 -Wall -Wextra -Werror -iquote dist/c "hosts/c/$name.c" "$@" dist/c/librenditions.a \
    -pthread -lm -o "dist/$name"
}

compile demo hosts/c/server.c
dist/demo > dist/demo.out
diff hosts/c/demo.expected dist/demo.out

# A lost reply would leave a visitor waiting forever.
compile test_server hosts/c/server.c
timeout 120 dist/test_server

compile test_load
timeout 120 dist/test_load

compile test_server_load hosts/c/server.c
timeout 120 dist/test_server_load
