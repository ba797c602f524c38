#!/bin/sh
# Builds the checks in this folder, and runs the group that's named. Run it from the project's top.
# README.md's sizes are for an optimized build. A .stet script isn't one, and gets half the depth.
set -e
folder=$(mktemp -d)
trap 'rm -rf "$folder"' EXIT
stet build largest/main.stet -o "$folder/largest"
"$folder/largest" "$1"
