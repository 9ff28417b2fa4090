#!/bin/sh
# Builds the server, and checks that a giver can withdraw an offer for which 120,000 requests are
# waiting. It takes about four minutes.
set -e
cd "$(dirname "$0")/.."
stet build
project=$PWD
folder=$(mktemp -d)
trap 'rm -rf "$folder"' EXIT
cd "$folder"
PROGRAM="$project/tmp/main" PORT="${PORT:-8097}" "$project/test/flood.py" requests
