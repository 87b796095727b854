#!/bin/sh
# Tests the built program, $PROGRAM, with real files and signals. It runs in an empty folder.
set -eu

# Waits up to twenty seconds for a command to succeed.
wait_for() {
  for _ in $(seq 200); do
    if "$@"; then return; fi
    sleep 0.1
  done
  echo "still not true: $*"
  cat log
  exit 1
}

mkdir -p share/mill approved
printf 'G54 X=-125400 Y=88250\n%%END\n' > approved/mill.txt
cp approved/mill.txt approved/lathe.txt

"$PROGRAM" --backups share --baselines approved --state state --tolerance 10 \
  --relay 127.0.0.1:1 --from cnc@shop.example --to lead@shop.example --settle 200ms > out 2> log &
watcher=$!
trap 'kill $watcher 2> /dev/null || true' EXIT
wait_for grep -q watching log

# A controller stalls in the middle of a number, with the file open.
exec 3> share/mill/night
printf 'G54 Y=88250 X=125' >&3
wait_for grep -q 'left for later' log
test ! -s out
printf '400\n%%END\n' >&3
exec 3>&-
wait_for grep -q 'mill: 1 probable sign flip' out

# A new controller's folder is watched too, and a named pipe in it holds nothing up.
mkdir share/lathe
mkfifo share/lathe/pipe
printf 'G54 X=88250 Y=-125400\n%%END\n' > share/lathe/.part
mv share/lathe/.part share/lathe/day
wait_for grep -q 'lathe: 1 probable swap' out

kill -TERM $watcher
status=0
wait $watcher || status=$?
test $status = 143
