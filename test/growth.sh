#!/bin/sh
# Fails if any short series of calls gets slower as it's repeated.
set -e
mkdir -p tmp
stet build bench/growth.stet -o tmp/growth
tmp/growth > tmp/growth.txt
