#!/bin/sh
# README.md's sizes are for an optimized build. A .stet script isn't one, and gets half the depth.
set -e
folder=$(mktemp -d)
trap 'rm -rf "$folder"' EXIT
stet build largest/main.stet -o "$folder/largest"
"$folder/largest" "${1:-sizes}"
