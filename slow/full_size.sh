#!/bin/sh
# Plays the busy deploys and the long answers at full size, which takes about two minutes.
#
#     stet build && slow/full_size.sh tmp/main
set -e
export PROGRAM="$(realpath "$1")" FULL_SIZE=1 SKIP_FILE=/dev/stderr
tests="$(realpath "$(dirname "$0")/../test")"
folder="$(mktemp -d)"
trap 'rm -rf "$folder"' EXIT
cd "$folder"
"$tests/busy_deploys.py"
"$tests/long_answers.py"
echo passed
