#!/bin/sh
# Runs the built program, $PROGRAM, on the example. It starts in an empty folder.
set -eu
cp -R "$(dirname "$0")/../example" .

"$PROGRAM" check example/deck.json > out
echo 'Cymraeg is at revision 3, with 7 cards.' | diff - out

# The limits let it read the published deck too, wherever the option stands.
sed 's/"dog"/"hound"/' example/deck.json > published.json
"$PROGRAM" check example/deck.json --against published.json > against
diff out against
"$PROGRAM" check --against published.json example/deck.json > against
diff out against

"$PROGRAM" update example/deck.json example/learner > out
diff example/explanation.txt out

# The limits allow the learner's folder by a full path too, however that ends.
for ending in '' / /. /./.; do
  rm -rf spelled
  cp -R "$(dirname "$0")/../example/learner" spelled
  "$PROGRAM" update example/deck.json "$PWD/spelled$ending" > out
  diff example/explanation.txt out
done

# The update stands even if its explanation can't be printed, and the exit code says so.
cp -R "$(dirname "$0")/../example/learner" second
code=0
"$PROGRAM" update example/deck.json second > /dev/full 2> err || code=$?
[ "$code" = 3 ]
grep -q 'the output is incomplete' err
"$PROGRAM" explain example/deck.json second > out
diff example/explanation.txt out

# Progress that was private stays private.
chmod 600 second/progress.json
"$PROGRAM" update example/deck.json second > out
[ "$(stat -c %a second/progress.json)" = 600 ]

# A link in the learner's folder can't lead out of it, to be read or to be replaced.
for name in progress.json reviews.jsonl; do
  rm -rf linked
  cp -R "$(dirname "$0")/../example/learner" linked
  mv "linked/$name" outside
  ln -s ../outside "linked/$name"
  code=0
  "$PROGRAM" update example/deck.json linked > out 2> err || code=$?
  [ "$code" = 3 ]
  [ -L "linked/$name" ]
  diff "$(dirname "$0")/../example/learner/$name" outside
done

# A named pipe in place of one of the learner's files is an error, and isn't waited for.
for name in progress.json reviews.jsonl reviews.retired.jsonl; do
  rm -rf piped
  cp -R "$(dirname "$0")/../example/learner" piped
  rm -f "piped/$name"
  mkfifo "piped/$name"
  code=0
  timeout 10 "$PROGRAM" update example/deck.json piped > out 2> err || code=$?
  [ "$code" = 3 ]
  grep -q "piped/$name" err
done

rm piped/progress.json
mkfifo piped/progress.json
code=0
timeout 10 "$PROGRAM" show example/deck.json piped > out 2> err || code=$?
[ "$code" = 3 ]

# A plan begins on this machine's local date. These zones are 26 hours apart, so never on one date.
deck=example/deck.json
cp -R "$(dirname "$0")/../example/learner" limited
"$PROGRAM" update $deck limited --per-day 2 --today 2020-06-01 > out
plans_from_local_date() {
  before=$(date +%F)
  "$PROGRAM" update $deck limited > out
  grep -Eq "^At most 2 a day: 2 to practise on ($before|$(date +%F))," out
}
plans_from_local_date
for zone in EAST-14 WEST12; do (export TZ=$zone; plans_from_local_date); done

# An unknown time zone stops only an update that needs the local date.
export TZ=Nowhere/Special
cp limited/progress.json planned.json
code=0
"$PROGRAM" update $deck limited > out 2> err || code=$?
[ "$code" = 3 ]
grep -q -e '--today' err
diff planned.json limited/progress.json
"$PROGRAM" show $deck limited > out
"$PROGRAM" explain $deck limited > out
"$PROGRAM" update $deck limited --today 2020-06-01 > out
"$PROGRAM" update $deck limited --per-day off > out
"$PROGRAM" update $deck limited > out
diff example/learner/progress.json limited/progress.json
