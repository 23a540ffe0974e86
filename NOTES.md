# Notes

## Open questions

- **Should an apostrophe at its edge keep a word from being an abbreviation?** It's punctuation
  there, so "'sta" (for está) is taken for Sta, and its line isn't counted. "'stá" is counted.

## Rules that must always hold

1. My joins and breaks are never overridden. If one can't be obeyed, I'm told.
2. A line stressed on its last syllable gains one, and one stressed on its third from last loses
   one.
3. A line that's said to fit has exactly the length that I asked for, and no other reading of that
   length is less forced.
4. A line is said not to fit only if no reading fits, and then it's shown as I wrote it.
5. A reading has all my letters, in my order, divided by the rules of Spanish spelling.
6. Two lines get the same rhyme letter only if they rhyme, and always if they do.
7. A line with a Roman numeral or a listed abbreviation is never given a count or a rhyme letter,
   and I'm told what to write out.

## Other rules

- Between words, `_` or `‿` joins and `|` breaks. Inside a word, `~` joins, and `·` or a diaeresis
  (`süave`) separates.
- There's no warning for a sign that may be in the wrong place. `mi·Dios` and `pa'ti` are read as
  one word, and `dí|a` as two, though at a line's end that moves the stress.
- The count stops one syllable after the last stress, so a line that ends in "entrégamelo" loses
  two.
- Only the last word changes a line's count, for now, so a pause doesn't give each half of a line
  its own ending. To check an alexandrine by halves, put each half on a line of its own and ask for
  7.
- The least forced reading is the one whose licenses have the lowest total weight. The weights are
  the `License` table in src/meter.stet.
- From mildest to most forced, a line is lengthened by: a hiatus before its last stress, at
  punctuation, or before another stress; a usual diaeresis (su·a·ve); a hiatus after a stress, or
  between unstressed vowels; and any other diaeresis (ci·e·lo, Di·os).
- It's shortened by a synaeresis of unstressed vowels (leo·par·do), with a stressed open vowel
  (poe·ta) or with a stressed closed one (día), and last by joining to a glide (mi‿hue·so).
- Of equally forced licenses, the earliest in the line is taken, unless that's where a closed vowel
  has to part (ve·í~a más). Any number may be taken, and the line's inner rhythm isn't weighed.
- A y between vowels, and the i or u of hie-, hue- and hui-, are glides: the vowel before doesn't
  normally join them.
- A closed vowel between more open ones never joins both (blanca | o‿azul), unless the poet says
  so. They part after the last stress if they can (ca~í·a). Or else they part where they're apart
  anyway and a join would be most forced, or failing that between the words, and of equal places at
  the first. That parting needs no license.
- A syllable doesn't close and open again unless the poet marks it. So "la hiedra del muro" and "ya
  he amado tanto" are too long for 5 without `la_hiedra` and `ya_he_amado`.
- The last word is always stressed, even if it's "de". An adverb in -mente is stressed on "men",
  but a verb with -te keeps its accent (cólmente).
- A mark never moves a word's stress or changes its rhyme. The ü of güe and güi isn't a mark.
- A diaeresis never moves the stress, and stands only on i or u. So "oïr" is stressed on the o, and
  "poëta" isn't counted.
- A diaeresis with no vowel beside it in its word is a break between words (mï | alma, la | ïra).
- A line can't be counted if it has a digit, a letter or sign that isn't Spanish, a word with no
  vowel (Sr.), a join across a consonant or at its edge, or clashing marks in one place. The other
  lines are still counted.
- Of several words to write out, the first is named, as it's written. One with no vowel (XX, Sr) is
  reported as having none. A `·` or `~` inside a word doesn't change what kind it is.
- A line gets one message. A digit, a sign that isn't Spanish, `_` and `|` in one place, or a join
  at the line's edge is reported before a word to write out.
- A hyphen parts two words. An apostrophe inside a word is silent, and so is the u of qu' or gu'.
- Any of Unicode's line ends will do, including a word processor's manual line break, and each
  counts in the line numbers. A page break beside an LF adds no line.
- A line of punctuation alone, such as `* * *`, parts stanzas, and so does a `#` line.
- The whole input is one poem, so rhyme letters carry across stanzas. Lines that don't fit still
  get theirs. Capitals are for lines that should have nine syllables or more, and after z comes a2.
- In full rhyme, b and v sound alike, and so do j and a soft g, z and a soft c, and ll, y and an i
  between vowels (aleluia, tuya).
- With `--seseo`, an s just before a z or a soft c makes one sound with it (fasces, haces). An ss or
  a zz is still two sounds, and an x keeps its own s before a soft c.
- A line is printed as written except for control characters, which become �.
