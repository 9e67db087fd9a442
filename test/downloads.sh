#!/bin/sh
# Checks what README.md's example downloads and frees, over more frames than a test has time for.
set -eu
mkdir -p tmp
stet build checks/downloads.stet -o tmp/downloads
tmp/downloads
