#!/bin/sh
# Runs test/station.stet with 10,000 head, which takes about 15 minutes. Run it from the top folder.
# The server gets one core, as on a small machine, so that its reads and the reports compete.
set -eu
top=$PWD
work=$(mktemp -d)
trap 'rm -rf "$work"' EXIT
stet build
stet build test/station.stet -o "$work/station"
cd "$work"
printf '#!/bin/sh\nexec taskset -c 0 "%s/tmp/main"\n' "$top" > server
chmod +x server
port=${PORT:-18080}
HEAD=10000 PROGRAM="$work/server" PORT=$port URL="http://127.0.0.1:$port" ./station 2>log || {
  tail log
  exit 1
}
