#!/bin/sh
# Runs each case of test/launches.py 20 times, which takes minutes. Usage: slow/launches.sh PROGRAM
set -eu
program=$(realpath "$1")
script=$(realpath "$(dirname "$0")/../test/launches.py")
folder=$(mktemp -d)
trap 'rm -r "$folder"' EXIT
cd "$folder"
PROGRAM=$program SKIP_FILE=/dev/stderr "$script" 20
