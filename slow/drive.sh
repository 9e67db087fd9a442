#!/bin/sh
# Checks every frame of the drive against what the package gave before it was tuned.
set -eu
mkdir -p tmp
stet build bench/drive.stet -o tmp/drive
tmp/drive check > tmp/drive.txt
diff - tmp/drive.txt <<END
720x1600: 951 tiles arrived
720x1600: hash 17506130563393258761
1080x2400: 1937 tiles arrived
1080x2400: hash 17628896791991183707
END
