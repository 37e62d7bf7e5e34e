#!/bin/sh
# Fires a flood of pots through the built program, in real time, and kills it on the way. Some
# withdrawals and rushes race with the flood and with each other.
set -eu

demo="$(dirname "$0")/../demo"
pots=${POTS:-1000}
export METER_URL="$URL" PUSHER_URL="$URL"

python3 "$demo/devices.py" "$PORT" &
devices=$!
worker=
trap 'kill $devices $worker 2> /dev/null || true' EXIT

start_worker() {
  "$PROGRAM" run works 2>> log &
  worker=$!
}

await_status() {
  for _ in $(seq 600); do
    if "$PROGRAM" status works 2> /dev/null | grep -q "$1"; then return; fi
    sleep 0.2
  done
  echo "the status never showed '$1'"
  tail log
  exit 1
}

mkdir -p works/inbox
cp "$demo/kiln.json" works
"$PROGRAM" add works damp-urn --weight-kg 80 --floor-cm2 6400 --wall-mm 20
for i in $(seq "$pots"); do
  echo "{\"id\":\"p$i\",\"weight_kg\":1,\"floor_cm2\":40,\"wall_mm\":8}" > "works/inbox/p$i.json"
done

start_worker
racers=
rushers=
for i in $(seq 1 $((pots / 20)) "$pots"); do
  (sleep "$((i % 3)).$((i % 7))"; timeout 5 "$PROGRAM" withdraw works "p$i" >> answers 2>&1 || true) &
  racers="$racers $!"
  (sleep "$((i % 3)).$((i % 5))"; timeout 5 "$PROGRAM" rush works "p$((i + 1))" >> rushes 2>&1 || true) &
  rushers="$rushers $!"
done
wait $racers $rushers
test "$(grep -cE '^rushed: |is on a car$|is fired$|is not waiting$' rushes)" = "$(echo $rushers | wc -w)"
test "$(grep -cE '^withdrawn: |is on a car$|is fired$' answers)" = "$(echo $racers | wc -w)"
withdrawn=$(sed -n 's/^withdrawn: //p' answers)

await_status '^fired: [1-9]'
kill -9 "$worker"
wait "$worker" || true

start_worker
await_status "^fired: $((pots + 1 - $(echo $withdrawn | wc -w)))$"
"$PROGRAM" drain works
wait "$worker"
worker=

"$PROGRAM" history works damp-urn > story
grep -q 'too damp' story
test "$(grep -c position story)" = 5
tail -n 1 story | grep -q ' fired$'
for id in $withdrawn; do
  if grep -qE "a car with.* $id( |$)" log; then exit 1; fi
done
for id in $(sed -n 's/^rushed: //p' rushes); do
  "$PROGRAM" history works "$id" | grep -q ' rushed$'
done
test -z "$(ls works/inbox)"
