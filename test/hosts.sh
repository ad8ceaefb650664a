#!/bin/sh
# Builds the library for C, and runs the C tests. It starts in the package's folder.
set -eu

stet build --lib c axles.stet -o dist/c

compile() {
  cc -O1 -g -Wall -Wextra -Werror -fsanitize=address,undefined -fno-sanitize-recover=all -Idist/c \
    "hosts/c/$1.c" hosts/c/federal.c dist/c/axles_rt.c dist/c/axles_try.c dist/c/libaxles.a \
    -pthread -o "dist/$1"
}

compile test_library
dist/test_library
