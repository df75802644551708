#!/bin/sh
# Makes one pass of each way in bench/load.stet. The bytes and the counts have to be those that the
# package gave before it was tuned.
set -e
stet build bench/load.stet -o tmp/load
tmp/load 1 > tmp/load.txt
diff bench/load.expected tmp/load.txt
