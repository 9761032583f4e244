#!/bin/sh
# Runs the built program, $PROGRAM, in an empty folder.
set -eu

printf 'P5\n3 3\n255\nabcdefghi' > letters.pgm
printf 'P5\n3 3\n255\ngdahebifc' > turned.pgm
"$PROGRAM" lock letters.pgm -o locked.pgm I+90 L+90
cmp locked.pgm turned.pgm
"$PROGRAM" unlock locked.pgm -o opened.pgm I+90 L+90
cmp opened.pgm letters.pgm

# A pipe can't be written out of order, and gets the same bytes as a file.
"$PROGRAM" portrait -o face.pgm --size 300
"$PROGRAM" portrait -o /dev/stdout --size 300 | cmp - face.pgm
"$PROGRAM" portrait -o /dev/stdout --size 300 > printed.pgm
cmp printed.pgm face.pgm
"$PROGRAM" lock face.pgm -o locked.pgm K+70 L-33
"$PROGRAM" unlock locked.pgm -o /dev/stdout K+70 L-33 2> verdict.txt | cmp - face.pgm
grep -q 'is open' verdict.txt
"$PROGRAM" unlock locked.pgm -o /dev/null K+70 L-33 2> /dev/null

# Nor can it be read out of order.
mkfifo pipe
cat face.pgm > pipe &
"$PROGRAM" lock pipe -o piped.pgm K+70 L-33
cmp piped.pgm locked.pgm

# Makes a wrong guess into $1, and expects its verdict to say $2.
guess_wrongly() {
  code=0
  timeout 60 "$PROGRAM" unlock locked.pgm -o "$1" K+70 2> verdict.txt || code=$?
  [ "$code" = 1 ] && grep -q "$2" verdict.txt
}

# A wrong guess never reads a pipe or a device, and gives it the same bytes as a file.
guess_wrongly attempt.pgm 'has been saved'
timeout 60 cat pipe > piped.pgm &
guess_wrongly pipe 'has been saved'
wait
cmp piped.pgm attempt.pgm
guess_wrongly /dev/null 'has been saved'

# /dev/stdout is a link, which may lead to an open picture.
guess_wrongly /dev/stdout 'has been saved' > printed.pgm
cmp printed.pgm attempt.pgm
cp face.pgm printed.pgm
guess_wrongly /dev/stdout 'not saved' >> printed.pgm
cmp printed.pgm face.pgm

# Sealing and checking use pipes as locking does.
"$PROGRAM" seal face.pgm -o marked.pgm --rings
cat face.pgm > pipe &
"$PROGRAM" seal pipe -o /dev/stdout --rings | cmp - marked.pgm
"$PROGRAM" lock marked.pgm -o locked.pgm K+70 L-33
cat locked.pgm > pipe &
"$PROGRAM" check pipe | grep -qx 'Rings still wrong: K L'
guess_wrongly /dev/null 'Rings still wrong: L$'

# A clue goes through pipes too, and comes off again with the right combination.
cat marked.pgm > pipe &
"$PROGRAM" lock pipe -o /dev/stdout --clue ' Mind  the \n ' K+70 L-33 | cat > locked.pgm
guess_wrongly /dev/stdout 'has been saved' | cat > attempt.pgm
"$PROGRAM" check attempt.pgm | tail -n 1 | grep -Fqx 'Clue:  Mind  the \n '
"$PROGRAM" unlock attempt.pgm -o /dev/stdout L-33 2> /dev/null | cmp - marked.pgm

# A real argument needn't be UTF-8.
code=0
"$PROGRAM" lock face.pgm -o refused.pgm --clue "$(printf 'caf\351')" K+70 2> verdict.txt || code=$?
[ "$code" = 2 ]
[ ! -e refused.pgm ]
grep -qx 'ringsafe: a clue has to be 1 to 200 printable ASCII characters' verdict.txt

# A verdict that can't be printed isn't taken for "still locked".
if [ -c /dev/full ]; then
  code=0
  "$PROGRAM" check marked.pgm > /dev/full 2> verdict.txt || code=$?
  [ "$code" = 3 ]
fi
