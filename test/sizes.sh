#!/bin/sh
# Checks the widest and deepest formulas, and those with long fractions.
exec sh largest/run.sh sizes
