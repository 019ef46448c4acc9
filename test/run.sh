#!/bin/sh
# Checks that the built program, $PROGRAM, explains itself and refuses a bad command line.
set -eu

"$PROGRAM" --help | grep -q usage

code=0
"$PROGRAM" --nonsense 2> err || code=$?
test "$code" = 2

# Each refusal reaches the real standard error.
refuses() {
  expected=$1 words=$2
  shift 2
  code=0
  "$PROGRAM" "$@" > out 2> err || code=$?
  test "$code" = "$expected"
  test ! -s out
  grep -q -e "$words" err
}

mkdir -p cards final/public
printf '%-188s' G > cards/high.ts
set -- run --out final --cards cards --quality high:3000000 \
  --primary http://127.0.0.1:9/a/QUALITY.m3u8 --backup http://127.0.0.1:9/b/QUALITY.m3u8

refuses 2 --card-length "$@" --card-length 2400ms --patience 100ms
refuses 2 low.ts "$@" --quality low:800000
refuses 2 --window "$@" --window 5999ms
refuses 2 --window end --out final --window 20s

echo '#EXTM3U' > final/public/index.m3u8
refuses 1 state "$@"

rm -r final/public
echo 'not a state' > final/state
refuses 1 damaged "$@"
refuses 1 damaged end --out final
refuses 1 damaged order --out final primary
refuses 2 studio order --out final studio
refuses 1 finale status --out finale
test ! -e finale
refuses 1 finale end --out finale

rm -r final
echo 'kick-off at eight' > final
refuses 1 folder "$@"

rm final
mkdir final
echo 'not an order' > final/order
refuses 1 damaged "$@"
"$PROGRAM" order --out final card | grep -qx 'order: card'
"$PROGRAM" order --out final primary | grep -qx 'order: primary'
"$PROGRAM" status --out final | grep -qx 'order: primary'
