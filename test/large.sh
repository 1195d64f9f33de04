#!/bin/sh
# Runs the programs in tests/large/ as optimized builds, or just those that the arguments name.
set -e
mkdir -p tmp
[ $# -gt 0 ] || set -- $(ls tests/large | sed -n 's/\.stet$//p')
for name; do stet build "tests/large/$name.stet" -o "tmp/$name"; done

# They time their plans, so no more of them run at once than there are cores.
status=0 pids='' count=0
finish() {
  for pid in $pids; do wait "$pid" || status=1; done
  pids='' count=0
}

for name; do
  "tmp/$name" &
  pids="$pids $!" count=$((count + 1))
  [ $count -lt "$(nproc)" ] || finish
done

finish
exit $status
