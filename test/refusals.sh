#!/bin/sh
# Has Linux refuse a name to the built program, $PROGRAM, in each way that a real disk may.
set -eu

if ! strace -o /dev/null true; then
  echo "strace can't run here" > "$SKIP_FILE"
  exit 0
fi

fail() { echo "$*"; exit 1; }
state() { find arc ! -name .shelves -printf '%i %p\n' | sort; cksum arc/.shelves; }

mkdir arc
(cd arc && touch Ari_p1 Ari_p2 Ari_p3 Bera Þóra Örn)
"$PROGRAM" init arc --alphabet aábcdðeéfghiíjklmnoópqrstuúvwxyýzþæö --limit 2
before=$(state)

expect_refused() {
  name=$1 calls=$2 error=$3
  code=0
  strace -f -o /dev/null -P "$name" -e "inject=$calls:error=$error" \
    "$PROGRAM" rename arc Ari 'Æ?' 2> message || code=$?
  [ $code = 2 ] && grep -qF "$name" message || fail "$error gave $code: $(cat message)"
  [ "$(state)" = "$before" ] || fail "$error changed the archive"
}

for error in EINVAL ENAMETOOLONG EILSEQ ENOENT EACCES; do
  expect_refused 'Æ?_p2' '?renameat,renameat2,linkat' $error
done

# The disk may refuse even to look for the name, or refuse the label of the range that it needs.
expect_refused 'Æ?_p2' %file EINVAL
expect_refused Æ mkdirat EINVAL

"$PROGRAM" rename arc Ari 'Æ?'
