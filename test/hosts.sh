#!/bin/sh
# Tests the station. It starts in the package's folder.
set -eu
. test/c/build.sh

build_library dist/c
build_program station $sanitized hosts/c/*.c
sh hosts/c/test_station.sh $out/station $out

# Prints a command, what the station says to it, and how it exits.
weigh() {
  echo "\$ station $*"
  status=0
  $out/station "$@" 2>&1 || status=$?
  echo "exit $status"
}

{
  # With a tractor, a plan takes the place of the remedies.
  tractor=tractor=3/19000
  rig="$tractor slider=6/8/8 fifth=2/6/6"
  tail="piece=1500/540 piece=1500/540 piece=1500/492"
  weigh 11400 200 17200 52 17200 400 17000 48 17000 $rig
  weigh 11400 200 17200 52 17200 400 17000 48 17000 $tractor slider=6/8/8
  weigh 11400 200 16600 52 16600 400 17600 48 17600 $rig $tail
  weigh 11400 200 16600 52 16600 400 17600 48 17600 $tractor slider=6/8/8 fifth=2/2/6 $tail
  heavy="12000 200 17000 52 17000 400 18000 48 18000"
  weigh $heavy $rig $tail
  weigh $heavy $rig piece=1500/540
  weigh $heavy $tractor $tail
  weigh $heavy $rig $tail gross=81000
  weigh 12982 200 16884 52 16884 398 16875 48 16875 gross=81000
  weigh 12000 200 16900 48 16900 328 17000 48 17000 $rig
  semi="12000 200 15000 52 15000 400 18000 48 17000"
  weigh $semi $rig
  weigh $semi $tractor slider=6/8/2 fifth=2/6/6
  weigh $semi $rig group:4-5=36000
  weigh 11000 150 18000 300 21000 tractor=2/15000 slider=6/8/8
} > $out/station.txt
diff -u hosts/c/station.expected $out/station.txt
