#!/bin/sh
# Adds and removes scans by hand while the built program watches, and other runs add theirs.
set -eu

eventually() {
  for _ in $(seq 300); do
    if eval "$1"; then return; fi
    sleep 0.1
  done
  echo "never true: $1"
  find arc
  exit 1
}

count() { find arc "$@" 2> /dev/null | wc -l; }

"$PROGRAM" init arc --alphabet aábcdðeéfghiíjklmnoópqrstuúvwxyýzþæö --limit 4
timeout 100 "$PROGRAM" watch arc > log 2>&1 &
watcher=$!
trap 'kill $watcher' EXIT

(cd arc && touch Ari.tif Bera.tif Lára.tif Þóra.tif Örn.tif)
eventually '[ -f "arc/L – Ö/Örn.tif" ] && [ -f "arc/A – K/Ari.tif" ]'

# One that's put in the wrong folder moves to the right one.
touch 'arc/A – K/Ægir.tif'
eventually '[ -f "arc/L – Ö/Ægir.tif" ]'

rm 'arc/L – Ö'/*
eventually '[ -f "arc/A – Ö/Ari.tif" ]'

mkdir in
adders=
for run in 1 2 3 4; do
  (for n in $(seq 10); do
    touch "in/$n-$run.tif" "arc/loose $n-$run.tif"
    "$PROGRAM" add arc "in/$n-$run.tif" > /dev/null
  done) &
  adders="$adders $!"
done
for adder in $adders; do wait "$adder"; done
eventually '[ "$(count -maxdepth 1 -name "*.tif")" = 0 ] && [ "$(count -name "*.tif")" = 82 ]'
[ "$("$PROGRAM" tidy arc)" = 'Moved 0 scans and 0 folders.' ]
grep -q Moved log

mv arc moved
code=0
wait $watcher || code=$?
trap - EXIT
[ $code = 2 ]
grep -q 'moved or removed' log
