#!/bin/sh
# Tries the built program, $PROGRAM, on a feed that needs no lookups.
set -e

printf 'mark,owner\nAcme,Acme Ltd\n' > marks.csv
echo flowers.test | LOOKUP_URL=$URL "$PROGRAM" screen marks.csv > out
grep -q '^1 screened, 0 close' out
