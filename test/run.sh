#!/bin/sh
# Runs the built program, $PROGRAM, on the example. It starts in an empty folder.
set -eu
cp -R "$(dirname "$0")/../example" .

"$PROGRAM" check example/deck.json > out
echo 'Cymraeg is at revision 3, with 7 cards.' | diff - out
