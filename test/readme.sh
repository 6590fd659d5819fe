#!/bin/bash
# Runs the example in README.md as it's written, and checks what its comments say.
set -eu
readme=$(dirname "$0")/../README.md
mkfifo started
MANAGER_TOKENS=meg:change-this-long-token "$PROGRAM" >started 2>log &
server=$!
trap 'kill $server; wait $server' EXIT
exec 3<started
read -r -t 60 _ <&3

# If midnight falls during the example, its sale date may be counted from either day.
before=$(date -u -d '30 days' +%F)
sed -n '/^```bash$/,/^```$/{/^```/!p}' "$readme" | bash >replies
after=$(date -u -d '30 days' +%F)

expect() { grep -Eq "$1" replies || { cat replies; echo "no reply has $1"; exit 1; }; }
expect '"saved":20,'
expect '"kg":790.0,"verdict":"too_heavy"'
expect '"herd":\{"head":1,"kg_per_day":1.00,'
expect "\"status\":\"on_track\",\"likely_date\":\"($before|$after)\""
expect '"overdue":\[\],"unknown":\[\]'
