#!/bin/sh
# Any line of up to 5,000 characters is answered within a second.
set -e

# Types a line after some shrugs. The second is of processor time, so a busy machine is no failure.
play() {
  { yes maybe | head -n "$1"; echo "$2"; } > input.txt
  (ulimit -t 1; exec "$PROGRAM" --seed "${3:-0}") < input.txt > ride.txt ||
    { echo "not answered within a second, after $1 shrugs: $(echo "$2" | cut -c 1-80)"; exit 1; }
}

repeat() { yes "$2" | head -n "$1" | tr -d '\n'; }

# Fills a line with an opening and then one phrase over and over, in which # counts up, and types it
# at each shape of question. The last is a trick, at which a line may be read twice.
fill() {
  line=$(awk -v line="$1" -v unit="$2" 'BEGIN {
    for (i = 0; length(line) < 5000; i++) { more = unit; gsub("#", i, more); line = line more }
    print substr(line, 1, 5000)
  }')
  for shrugs in 0 4 8 9 10 13; do play "$shrugs" "$line"; done
  play 13 "$line" 688
  grep -q 'You caught . of 1 trick' ride.txt
}

# Corrections, and lines that are all apology.
for unit in 'my x# ran. ' 'he knows that ' 'I meant '; do fill 'Sorry, I meant ' "$unit"; done
fill 'I meant' ' '
fill '' 'sorry, oops '

fill 'I meant to say that ' 'that '
fill '' "I'm sorry "

# Lists, openings, and guesses at what she asked for.
for unit in 'x,' 'x# and ' 'a goat called T# and '; do fill 'I have ' "$unit"; done
for unit in 'last year I x#ed, ' 'sometimes ' 'two years ' "he's x#, " 'people say I ' 'it was my x#. '; do
  fill '' "$unit"
done

# Chains that grow by possessives, by pronouns and by clauses.
for unit in "his dog's " 'his dog ' 'his x# ' 'his dog barks. ' 'he has a dog and ' 'he knows that '; do
  fill '' "$unit"
done

fill 'I like my ' "x's "

# As much as can be said of somebody at the end of a chain that she catches.
owners="b's c's d's e's f's g's h's j's"
fill 'I liked ' "my x#'s $owners dog "
for unit in 'ran,' 'he x#s.' 'I liked his x#,' 'his x# '; do
  fill "I like my $owners dog. He ran, " "$unit"
done

# Long words that many verbs share.
fill "I want $(repeat 450 'my x ')to ski " 'and ski '
fill "I like my $owners dog. I wanted $(repeat 400 'his x ')to ski " 'and ski '

for unit in 'well ' 'no,' 'not ' 'not x and ' 'I used to x#. ' 'my x# ran. ' 'I have no car. ' \
  'my husband? ' 'no, as I never ' 'I have x, not a husband. ' 'lies.' 'dentist not ' \
  'dear ' 'I said ' 'you mean ' 'I never said ' 'I never said he x#s. ' 'Conrad x#s,' 'I like being x#. '; do
  fill '' "$unit"
done

# At a query.
for unit in "that's not right, " "I don't, " 'my llama? no, ' 'I never said '; do
  play 8 "I've stopped smoking
$(repeat 270 "$unit")"
done

play 0 "No. $(repeat 400 "his dog's ")cat barks"
grep -q 'Do you still pull teeth?' ride.txt
