# A test script sources this, in the package's folder, to build the library for C. Scripts run side
# by side, so each gets its own folder, $dist.
dist=dist/$(basename "$(dirname "$0")")-$(basename "$0" .sh)
stet build --lib c renditions.stet -o "$dist/c"

# Compiles hosts/c/NAME.c, and any other files that follow, as $dist/NAME.
compile() {
  name=$1
  shift
  cc -O2 -Wall -Wextra -Werror -iquote "$dist/c" "hosts/c/$name.c" "$@" "$dist/c/librenditions.a" \
    -pthread -lm -o "$dist/$name"
}
