#!/bin/sh
# Checks every frame of the drive against recorded hashes, which tuning mustn't change.
set -eu
mkdir -p tmp
stet build bench/drive.stet -o tmp/drive
tmp/drive check > tmp/drive.txt
diff - tmp/drive.txt <<END
720x1600: 951 tiles arrived
720x1600: hash 10390140465783489957
1080x2400: 1937 tiles arrived
1080x2400: hash 17276440193026294235
END
