#!/bin/sh
# Tests run on one core and a lane at a time, so this tries the real threads and vector code. The
# answer is a recorded one, which tuning mustn't change. It needs 1.2 GB.
set -eu
expected='221 tiles, 1000 pins, hash 1669748835005969352
5397 ahead, 221 to keep, hash 2758657091138591246
moved to (10485.76, 16384) and (5898.24, 16384), hash 5677611392551148432'
mkdir -p tmp
for flag in '' --no-avx512; do
  stet build $flag checks/largest.stet -o tmp/largest
  for cores in 1 4; do
    found=$(STET_CORES=$cores tmp/largest)
    if [ "$found" != "$expected" ]; then
      echo "with $cores cores and flags '$flag': $found, and not $expected"
      exit 1
    fi
  done
done
