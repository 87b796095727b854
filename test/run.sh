#!/bin/sh
# Tests the built program, $PROGRAM, with real files and signals. It runs in an empty folder.
set -eu

# Waits up to twenty seconds for a command to succeed.
wait_for() {
  for _ in $(seq 200); do
    if "$@"; then return; fi
    sleep 0.1
  done
  echo "still not true: $*"
  cat log
  exit 1
}

mkdir -p share/mill approved
printf 'G54 X=-125400 Y=88250\n%%END\n' > approved/mill.txt
cp approved/mill.txt approved/lathe.txt

start_watcher() {
  : > log
  "$PROGRAM" --backups share --baselines approved --state "$1" --tolerance 10 --settle 200ms \
    --relay 127.0.0.1:1 --from cnc@shop.example --to lead@shop.example >> out 2>> log &
  watcher=$!
}

expect_exit() {
  status=0
  wait $watcher || status=$?
  test $status = "$1" || { echo "expected exit code $1, but got $status: $(cat log)"; exit 1; }
}

baselines() { ls -lR --full-time approved; cat approved/*; }
baselines > before

start_watcher state
trap 'kill -KILL $watcher 2> /dev/null || true' EXIT
wait_for grep -q watching log

# A controller stalls in the middle of a number, with the file open.
exec 3> share/mill/night
printf 'G54 Y=88250 X=125' >&3
wait_for grep -q 'left for later' log
test ! -s out
printf '400\n%%END\n' >&3
exec 3>&-
wait_for grep -q 'mill: 1 probable sign flip' out

# A new controller's folder is watched too, and a named pipe in it holds nothing up.
mkdir share/lathe
mkfifo share/lathe/pipe
printf 'G54 X=88250 Y=-125400\n%%END\n' > share/lathe/.part
mv share/lathe/.part share/lathe/day
wait_for grep -q 'lathe: 1 probable swap' out

# The system's queue of events overflows, and meanwhile a backup changes but keeps its size and date.
kill -STOP $watcher
python3 - <<'END'
for number in range(int(open("/proc/sys/fs/inotify/max_queued_events").read())):
    open(f"share/mill/.noise-{number % 2}", "w").close()
END
touch -r share/mill/night date
printf 'G54 Y=88250 X=999999\n%%END\n' > share/mill/night
touch -r date share/mill/night
kill -CONT $watcher
wait_for grep -q 'saved 999999' out
test "$(grep -c '^Backup:' out)" = 3

# A backup is saved over while it waits for its baseline, and is compared all the same.
mkdir share/drill
printf 'G54 X=125400 Y=88250\n%%END\n' > share/drill/latest
cp approved/mill.txt share/drill/.clean
wait_for grep -q "can't be checked yet" log
baselines | diff before -
cp approved/mill.txt approved/drill.txt
baselines > before
mv share/drill/.clean share/drill/latest
wait_for grep -q 'drill: all offsets within tolerance' out
grep -q 'drill: 1 probable sign flip' out

kill -TERM $watcher
expect_exit 143

# No link leads the watcher into the baselines.
ln -s approved shortcut
start_watcher shortcut
expect_exit 1
for folder in outbox sent held; do
  mkdir planted-$folder
  ln -s ../approved planted-$folder/$folder
  start_watcher planted-$folder
  expect_exit 1
done

# It doesn't carry on as if all were well once its folder is gone.
start_watcher state
wait_for grep -q watching log
mv share elsewhere
expect_exit 1

baselines | diff before -
