#!/bin/sh
# Runs each case of test/launches.py and test/lookalikes.py 20 times, which takes minutes.
# Usage: slow/launches.sh PROGRAM
set -eu
program=$(realpath "$1")
scripts=$(realpath "$(dirname "$0")/../test")
folder=$(mktemp -d)
trap 'rm -r "$folder"' EXIT
cd "$folder"
for script in launches.py lookalikes.py; do
  PROGRAM=$program SKIP_FILE=/dev/stderr "$scripts/$script" 20
done
