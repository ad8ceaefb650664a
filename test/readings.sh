#!/bin/sh
# Gives the station thousands of drawn trucks. It has no sanitizers here, since they make it slow to start.
set -eu
. test/c/build.sh

build_library dist/readings
build_program station -O2 hosts/c/*.c
build_program test_readings -O2 test/c/test_readings.c hosts/c/federal.c
$out/test_readings $out/station
