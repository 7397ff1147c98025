#!/bin/sh
# Fills a garage to its quotas. Run it with PROGRAM set to the built server's full path.
set -e
script=$(cd "$(dirname "$0")/../test" && pwd)/large_garage.py
folder=$(mktemp -d)
trap 'rm -r "$folder"' EXIT
for readings in sparse dense; do
  mkdir "$folder/$readings"
  cd "$folder/$readings"
  PORT=${PORT:-8099} "$script" 5000000 50000 full $readings
done
