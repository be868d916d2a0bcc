#!/bin/sh
# Runs test/many_lots.py at its full size, which takes over a minute, on the last commit.
# `stet test` gives the script a database but not our environment, so this sets LOTS in a clone.
set -e
clone=$(mktemp -d)
trap 'rm -rf "$clone"' EXIT
git clone -q "$(dirname "$0")/.." "$clone"
cd "$clone"
printf '#!/bin/sh\nLOTS=60000 exec "%s/test/many_lots.py"\n' "$clone" > test/full_size.sh
chmod +x test/full_size.sh
stet test --fresh --scripts --only full_size
