#!/bin/sh
# Gives the station thousands of drawn trucks. It has no sanitizers here, since they make it slow to start.
set -eu

out=dist/readings
stet build --lib c axles.stet -o $out

for program in station test_readings; do
  cc -O2 -Wall -Wextra -Werror -I$out "hosts/c/$program.c" hosts/c/federal.c $out/axles_rt.c $out/axles_try.c \
    $out/libaxles.a -pthread -o "$out/$program"
done

$out/test_readings $out/station
