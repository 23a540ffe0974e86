#!/bin/sh
# Runs the built program, $PROGRAM, on far more than a bulletin holds. It runs in an empty folder.
set -eu

repeat() { awk -v count="$1" -v text="$2" 'BEGIN { for (i = 0; i < count; i++) printf "%s", text }'; }

# A poem of 100,000 lines.
repeat 50000 'siempre con sangre en las manos,\nsiempre por desenclavar!\n' > long_poem
"$PROGRAM" -n 8 long_poem > out
tail -n 1 out | grep -qx 'Lines that fit: 100000 of 100000'

# One line with 100,000 places to choose, of which half have to be parted.
repeat 100001 'ala ' > long_line
"$PROGRAM" -n 150002 long_line > out
[ "$(grep -c 'hiatus: ala | ala' out)" = 50000 ]

# One word with 100,000 marks.
{ repeat 100000 'la·'; echo la; } > long_word
"$PROGRAM" -n 100001 long_word > out
tail -n 1 out | grep -qx 'Lines that fit: 1 of 1'

# One word in -mente with 100,000 places to join before that ending.
{ repeat 100001 'a'; echo mente; } > long_adverb
"$PROGRAM" -n 100003 long_adverb > out

# One line of 100,000 VIs, which are words unless there's a small letter after them all.
repeat 100000 'VI ' > capitals
"$PROGRAM" -n 100001 capitals > out
{ cat capitals; echo y; } > numerals
"$PROGRAM" -n 100001 numerals > out || [ $? = 1 ]
grep -q '"VI" is a Roman numeral' out

# Halves, with 100,000 cuts to choose from. Then the same in one long dip, and with no consonant.
"$PROGRAM" -n 75000+75002 long_line > out
grep -q '75000+75002' out
"$PROGRAM" -n 7+7 long_line > out || [ $? = 1 ]
grep -q 'it counts 7+99996, cut after "ala"' out
{ printf 'a '; repeat 100000 'oh '; echo a; } > long_dip
"$PROGRAM" -n 7+7 long_dip > out
[ "$(grep -c 'hiatus' out)" = 10 ]

repeat 100000 'La princesa está pálida en su silla de oro,\n' > alexandrines
"$PROGRAM" -n 7+7 alexandrines > out
tail -n 1 out | grep -qx 'Lines that fit: 100000 of 100000'

# Beats, in a line of eleven that has 100,000 places to part.
repeat 100001 'a ' > vowels
"$PROGRAM" -n 11 --rhythm vowels > out || [ $? = 1 ]
grep -q "it's stressed on 10, and needs" out
repeat 100001 'ah ' > beats
"$PROGRAM" -n 11 --rhythm beats > out
[ "$(grep -c 'hiatus' out)" = 9 ]

# Brief readings, of many lines, of long ones, and of a dip where each join shows the next is needed.
"$PROGRAM" -n 8 --brief long_poem > out
[ "$(grep -c 'siempre con sangre en las manos,' out)" = 50000 ]
"$PROGRAM" -n 150002 --brief long_line > out
[ "$(sed -n 2p out | tr -cd '|' | wc -c)" -eq 50000 ]
"$PROGRAM" -n 7+7 --brief long_dip > out
"$PROGRAM" -n 11 --rhythm --brief beats > out
{ printf 'a_'; repeat 100000 'oh_'; echo a; } > joined_dip
"$PROGRAM" -n 2 --brief joined_dip > out
[ "$(grep -o '‿' out | wc -l)" -eq 100001 ]
