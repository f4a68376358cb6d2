#!/bin/sh
# The claims about what's read and written only see calls that go through core/traffic.stet, and no
# claim can rule out another call of a trait's member. So this looks for one.
set -eu

callers=$(grep -lE '^[^/]*\.(load|store)\(' ./*.stet core/*.stet | grep -vx ./proved.stet)
if [ "$callers" != core/traffic.stet ]; then
  echo "Only core/traffic.stet may call a UserMemory, but these do:" $callers
  exit 1
fi
