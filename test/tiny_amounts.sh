#!/bin/sh
# Times the rounding of amounts that are far below the last digit.
exec sh largest/run.sh tiny_amounts
