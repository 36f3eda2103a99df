#!/bin/sh
# Tries the built program, $PROGRAM, on a real disk. It runs in an empty folder.
set -eu

fail() { echo "$*"; exit 1; }
expect_file() { [ -f "$1" ] || fail "expected $1, but there's only: $(find . -type f)"; }

mkdir arc
(cd arc && touch Ari.tif Ása.tif Þóra.tif Örn.tif)
"$PROGRAM" init arc --alphabet aábcdðeéfghiíjklmnoópqrstuúvwxyýzþæö --limit 3
expect_file 'arc/A – Z/Ása.tif'
expect_file 'arc/Þ – Ö/Örn.tif'

# A scan that's still being written waits for the next run.
exec 3> arc/Bera.tif
"$PROGRAM" tidy arc
expect_file arc/Bera.tif
exec 3>&-
"$PROGRAM" tidy arc
expect_file 'arc/A – Z/Bera.tif'

# A file's path that ends in a slash is passed over. The simulated disk refuses it sooner.
touch Dóra.tif Egill.tif
code=0
"$PROGRAM" add arc Dóra.tif/ Egill.tif || code=$?
[ $code = 1 ] || fail "add exited with $code"
expect_file Dóra.tif
expect_file "$("$PROGRAM" find arc Egill.tif)/Egill.tif"

# A rename doesn't leave behind a page that's still being written.
exec 3> 'arc/Egill p2.tif'
"$PROGRAM" rename arc Egill Einar
echo whole >&3
exec 3>&-
folder=$("$PROGRAM" find arc Egill)
expect_file "$folder/Einar.tif"
[ "$(cat "$folder/Einar p2.tif")" = whole ] || fail "the open page wasn't renamed whole"

# A move to another disk passes over a scan until it has been closed.
other=$(mktemp -d -p /dev/shm)
trap 'rm -r "$other"' EXIT
if [ "$(stat -c %d "$other")" != "$(stat -c %d .)" ]; then
  exec 3> "$folder/Einar.tif"
  echo first >&3
  code=0
  "$PROGRAM" remove arc Einar.tif --to "$other" || code=$?
  [ $code = 1 ] && [ -z "$(ls -A "$other")" ] || fail "remove took a scan that was open"
  echo second >&3
  exec 3>&-
  "$PROGRAM" remove arc Einar.tif --to "$other"
  [ "$(wc -l < "$other/Einar.tif")" = 2 ] || fail "the scan was cut short"
fi
