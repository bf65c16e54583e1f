#!/bin/sh
# Runs large loads through an optimized build. Work that grew with the square of a load would take
# hours, and so miss the time limit.
set -e
mkdir -p tmp
stet build bench/main.stet -o tmp/bench
timeout 120 tmp/bench
