# How the test scripts build C programs. They run side by side, so each gives a folder of its own.

sanitized="-O1 -g -fsanitize=address,undefined -fno-sanitize-recover=all"

# Builds the library for C in the folder $1, and leaves that folder's name in $out.
build_library() {
  out=$1
  stet build --lib c axles.stet -o "$out"
}

# Builds the program $out/$1 with that library. The other arguments are its flags and its source files.
build_program() {
  program=$out/$1
  shift
  cc -Wall -Wextra -Werror -I"$out" -Ihosts/c "$@" "$out/axles_rt.c" "$out/axles_try.c" "$out/libaxles.a" \
    -pthread -o "$program"
}
