#!/bin/sh
# Runs the built program, $PROGRAM, in an empty folder.
set -eu

printf 'P5\n3 3\n255\nabcdefghi' > letters.pgm
printf 'P5\n3 3\n255\ngdahebifc' > turned.pgm
"$PROGRAM" lock letters.pgm -o locked.pgm I+90 L+90
cmp locked.pgm turned.pgm
"$PROGRAM" unlock locked.pgm -o opened.pgm I+90 L+90
cmp opened.pgm letters.pgm
