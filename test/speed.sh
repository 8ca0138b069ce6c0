#!/bin/sh
# Any line of up to 5,000 characters is answered within a second.
set -e

# Types a line after some shrugs. The second is of processor time, so a busy machine is no failure.
play() {
  { yes maybe | head -n "$1"; echo "$2"; } > input.txt
  (ulimit -t 1; exec "$PROGRAM" --seed 0) < input.txt > ride.txt ||
    { echo "not answered within a second, after $1 shrugs: $(echo "$2" | cut -c 1-80)"; exit 1; }
}

repeat() { yes "$2" | head -n "$1" | tr -d '\n'; }

play 0 "No. $(repeat 400 "his dog's ")cat barks"
grep -q 'Do you still pull teeth?' ride.txt
