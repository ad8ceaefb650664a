#!/bin/sh
# Builds the station, and runs its cases. Each file in test/station/cases/ has those of one subject.
# It starts in the package's folder.
set -eu
. test/c/build.sh
. test/station/helpers.sh
. test/station/trucks.sh

build_library dist/cases
build_program station $sanitized hosts/c/*.c
station=$out/station scratch=$out

for cases in test/station/cases/*.sh; do
  (. "$cases")
done
