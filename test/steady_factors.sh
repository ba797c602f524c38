#!/bin/sh
# Times products whose factors mostly didn't move.
exec sh largest/run.sh steady_factors
