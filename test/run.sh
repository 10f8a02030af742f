#!/bin/sh
# Tests the output and exit codes of the built program, $PROGRAM. It runs in an empty folder.
set -eu

# Runs a command, saves what it prints in the files out and err, and checks its exit code.
expect_exit() {
  expected_code=$1
  shift
  code=0
  "$@" > out 2> err || code=$?
  if [ "$code" != "$expected_code" ]; then
    echo "$*: expected exit code $expected_code, but got $code: $(cat err)"
    exit 1
  fi
}

expect_text() {
  grep -qF -- "$2" "$1" || { echo "expected '$2' in $1, but got: $(cat "$1")"; exit 1; }
}

cp "$(dirname "$0")/../diner.menu" menu

expect_exit 0 "$PROGRAM" menu '3 bgr mr -on (1 +ch sub sal)' < /dev/null
expect_text out 'Order: 3 bgr mr -on (1 +ch sub sal)'

expect_exit 1 "$PROGRAM" menu 2 bgr -on < /dev/null
expect_text err 'Which temperature for the 2 burgers?'
[ ! -s out ]

echo wd | expect_exit 0 "$PROGRAM" --ask menu 2 bgr -on
expect_text out 'Order: 2 bgr wd -on'

expect_exit 2 "$PROGRAM" missing
expect_text err 'no such file or folder'

expect_exit 0 "$PROGRAM" --help
expect_text out usage

# The help can't be written, since standard output is closed.
expect_exit 3 sh -c '"$0" --help >&-' "$PROGRAM"

# The largest quantity.
expect_exit 0 "$PROGRAM" menu '9223372036854775800 bgr mr (1 wd)' < /dev/null
expect_text out '9223372036854775799 x BURGER'

# Its normalized line gives the same tickets.
mv out first
expect_exit 0 "$PROGRAM" menu "$(sed -n 's/^Order: //p' first)" < /dev/null
cmp first out

# A long day's orders. Each has an allergy that two stations have to see.
yes '3 bgr mr -on (1 +ch sub sal !nut), 2 cola' | head -n 20000 > orders
expect_exit 0 "$PROGRAM" menu < orders
[ "$(grep -c 'ALLERGY: NUTS' out)" = 40000 ]

# The Pantry has coleslaw ready, so it hears only of the plates with an allergy.
yes '3 bgr mr sub slaw (1 !nut)' | head -n 20000 > orders
expect_exit 0 "$PROGRAM" menu < orders
[ "$(grep -c ' x COLESLAW' out)" = 20000 ]
[ "$(grep -c 'ALLERGY: NUTS' out)" = 40000 ]

# A banquet on one line, at which no two plates are alike.
seq 2000 | sed 's/.*/bgr mr !a&,/' | tr '\n' ' ' > banquet
expect_exit 0 "$PROGRAM" menu < banquet
[ "$(grep -c ' 1 x BURGER' out)" = 2000 ]

# A long line on which every dish has to be asked about.
{ yes bgr | head -n 566 | tr '\n' ' '; echo; yes mr | head -n 566; } > unfinished
expect_exit 0 "$PROGRAM" --ask menu < unfinished
expect_text out 'Order: 566 bgr mr'

# Finding a line's dishes doesn't get slower with each one. This takes under a second.
yes bgr | head -n 20000 | tr '\n' ' ' > crowd
expect_exit 1 timeout 20 "$PROGRAM" menu < crowd
[ "$(grep -c '^Which temperature' err)" = 20000 ]

# So too for any other dish, even if its code is also an option. The ")" ends the work there.
for code in $(sed -n 's/^\[dish \(.*\)\]$/\1/p' menu); do
  { yes "$code" | head -n 40000 | tr '\n' ' '; echo ')'; } > crowd
  expect_exit 1 timeout 20 "$PROGRAM" menu < crowd
  expect_text err 'This ")" has no "(" before it.'
done

# Nor does finding that each allergy is on the earlier dishes too.
yes '2 cola (1 !nut)' | head -n 40000 | tr '\n' ' ' > crowd
expect_exit 0 timeout 20 "$PROGRAM" menu < crowd
expect_text out 'Order: 80000 cola (40000 !nut)'

# Nor does looking for a side that can take a modifier.
{ yes bgr | head -n 20000; yes ranch | head -n 20000; } | tr '\n' ' ' > crowd
expect_exit 1 timeout 20 "$PROGRAM" menu < crowd
expect_text err '"ranch" on the burger'

# Or telling the salads of many subgroups from their burgers.
{ echo '40000 bgr mr sub sal'; yes '(1 ranch -crou +ch)' | head -n 20000; } | tr '\n' ' ' > crowd
expect_exit 0 timeout 20 "$PROGRAM" menu < crowd
expect_text out 'Order: 40000 bgr mr (20000 +ch sub sal [-crou sub ranch]) (20000 sub sal)'

# Or keeping each of many baskets of fries a dish, in each of as many answers.
{ yes ff | head -n 20000; echo '!nut'; } | tr '\n' ' ' > crowd
expect_exit 1 timeout 20 "$PROGRAM" menu < crowd
expect_text err 'Only the basket of fries (dish 20000)'

# Or following many sides that move, up to the one that leaves a doubt.
{ yes 'bgr mr cola sub sal -crou,' | head -n 5000; echo 'cae sub sal -crou bgr mr'; } | tr '\n' ' ' > crowd
expect_exit 1 timeout 20 "$PROGRAM" menu < crowd
expect_text err "It's for the salad with the burger (dish 10002)"
