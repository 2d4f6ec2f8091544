#!/bin/sh
# Repairs a frame that's at every limit of the survey. Set PROGRAM to the built server's full path,
# and PORT to a free port.
set -e
script="$(cd "$(dirname "$0")/../test" && pwd)/large.py"
folder="$(mktemp -d)"
trap 'rm -rf "$folder"' EXIT
cd "$folder"
python3 "$script" --full
