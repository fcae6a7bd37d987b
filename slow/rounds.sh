#!/bin/sh
# Times rounds of answers on larger districts. After `stet build`, run `slow/rounds.sh tmp/main`.
set -e

script=$(realpath "$(dirname "$0")/../test/rounds.py")
PROGRAM=$(realpath "$1")
export PROGRAM
folder=$(mktemp -d)
trap 'rm -r "$folder"' EXIT
cd "$folder"

"$script" 70 10
"$script" 100 50
