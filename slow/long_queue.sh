#!/bin/sh
# Fails if a very long queue makes each message slower. It needs gigabytes, so the gate leaves it out.
set -e
mkdir -p tmp
stet build bench/long_queue.stet -o tmp/long_queue
tmp/long_queue
