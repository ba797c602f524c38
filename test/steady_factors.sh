#!/bin/sh
# Times products whose factors mostly didn't move.
exec sh test/largest.sh steady
