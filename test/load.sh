#!/bin/sh
# Makes one pass of each way in bench/load.stet. The bytes and the counts have to be those in
# bench/load.expected, which tuning must never change.
set -e
stet build bench/load.stet -o tmp/load
tmp/load 1 > tmp/load.txt
diff bench/load.expected tmp/load.txt
