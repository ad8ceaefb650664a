#!/bin/sh
# Tests the library through its C header, and the example federal tables. It starts in the package's folder.
set -eu
. test/c/build.sh

build_library dist/library
for name in test_library test_federal; do
  build_program $name $sanitized test/c/$name.c hosts/c/federal.c
  $out/$name
done
