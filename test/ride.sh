#!/bin/sh
# Plays the built game: a whole ride, bytes that aren't text, and some very long lines.
set -e

yes maybe | head -n 40 | "$PROGRAM" --seed 0 > ride.txt
grep -q 'Has your brother stopped racing?' ride.txt
grep -q 'THE ONE YOU INVENTED' ride.txt

printf 'no \377\376\000\r\n' | "$PROGRAM" --seed 0 > bytes.txt
grep -q 'Taken as said: your brother races' bytes.txt

# A line with two thousand inventions, and then a denial of the last. The ending shows them all.
{ seq -f 'I own item%gx.' 2000 | tr '\n' ' '; echo; echo "I don't own item2000x"; } |
  "$PROGRAM" --seed 0 > inventions.txt
grep -q 'She objected 1 time' inventions.txt
[ "$(grep -c '|+| You have .*item[0-9]*x$' inventions.txt)" -eq 2000 ]

for words in 'well ' 'he knows that ' 'my llama and ' 'x' 'no ' 'not x and '; do
  { yes "$words" | head -n 2000 | tr -d '\n'; echo; } | "$PROGRAM" --seed 0 > long.txt
  grep -q 'THE ONE YOU INVENTED' long.txt
done
