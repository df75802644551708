#!/bin/sh
# Runs the benchmark, which reads a file of 1 GiB in each of its ways and checks the bytes.
set -e
stet build bench/main.stet -o tmp/bench
tmp/bench
