# Notes

## Rules that must always hold

"I" is the poet, or the editor who runs the program.

1. My joins and breaks are never overridden. If one can't be obeyed, I'm told.
2. A line stressed on its last syllable gains one, and one stressed on its third from last loses
   one.
3. A line that's said to fit has exactly the length, the halves or the beats that I asked for, and
   no other reading that has them is less forced.
4. A line is said not to fit only if no reading that obeys my marks fits, and then it's shown as I
   wrote it.
5. A reading has all my letters, in my order, divided by the rules of Spanish spelling. A brief one
   doesn't show every division.
6. Two lines get the same rhyme letter only if they rhyme, and always if they do.
7. A line with a Roman numeral or a listed abbreviation is never given a count or a rhyme letter,
   and I'm told what to write out.
8. Pasted back, a printed reading fits in the same way.
9. `--brief` changes only how a reading is printed, never which one is chosen.
10. A mark never moves a word's stress or changes its rhyme, whichever mark it is and wherever it
    stands. That goes for a diaeresis too, so "oïr" is stressed on the o.

## Other rules

These are the ones that neither SPEC.md nor README.md gives.

### The text

- Any of Unicode's line ends will do, including a word processor's manual line break, and each
  counts in the line numbers. A page break beside an LF adds no line.
- A line of punctuation alone, such as `* * *`, parts stanzas, and so does a `#` line.
- A hyphen parts two words. An apostrophe inside a word is silent, and so is the u of qu' or gu'.
  At a word's edge it's punctuation, so "'sta" is taken for Sta and isn't counted, but "'stá" is.
- A line is printed as written except for control characters, which become �.

### Marks

- The ü of güe and güi isn't a mark.
- A diaeresis with no vowel beside it in its word is a break between words (mï | alma, la | ïra).
- A word with a diaeresis isn't one of the unstressed words, so the "mï" of `mï alma` has a beat,
  and the "mi" of `mi | alma` has none.
- A `·` among the consonants between two vowels is obeyed even where spelling would divide elsewhere
  (nos·otros), unless it's beside a silent u.

### Lines that aren't counted

- A line can't be counted if it has a letter or sign that isn't Spanish, a join across a consonant
  or at its edge, or clashing marks in one place. The other lines are still counted.
- Of several words to write out, the first is named, as it's written. One with no vowel (XX, Sr) is
  reported as having none. A `·` or `~` inside a word doesn't change what kind it is.
- A line gets one message. A digit, a sign that isn't Spanish, `_` and `|` in one place, or a join
  at the line's edge is reported before a word to write out.

### Stress

- The count stops one syllable after the last stress, so a line that ends in "entrégamelo" loses
  two.
- Only the last word of a line or a half changes its count. A pause gives no ending of its own.
- An adverb in -mente ends and rhymes on the stress of "men", with or without a written accent, but
  a verb with -te keeps its accent (cólmente). For beats and licenses, the part before -mente is
  taken as a word, so "clemente" has a stress on "cle" and "demente" has none on "de". A hiatus
  before that stress is one before a stress (amaba | hondamente), and a place inside the part weighs
  what it would there alone (su·avemente). But the part gives just one stress, even if it ends in
  -mente too, and the beats decide. So the e·he of *vehementemente* is unstressed.

### Licenses

- The weights are in the `License` table of src/meter.stet, and a reading's weights add up. It may
  take any number of licenses.
- From mildest to most forced, a line is lengthened by: a hiatus before its last stress, at
  punctuation, or before another stress; a usual diaeresis (su·a·ve); a hiatus after a stress, or
  between unstressed vowels; and any other diaeresis (ci·e·lo, Di·os). Parting a u or ü from the
  next vowel just after c, g or q is always of that last kind (cu·an·do, lin·gü·is·ta).
- It's shortened by a synaeresis of unstressed vowels (leo·par·do), with a stressed open vowel
  (poe·ta) or with a stressed closed one (día), and last by joining to a glide (mi‿hue·so).
- Of equally forced licenses, the earliest in the line is taken, unless that's where a closed vowel
  has to part (ve·í~a más).
- A y between vowels, and the i or u of hie-, hue- and hui-, are glides: the vowel before doesn't
  normally join them. But my mark makes that i or u a full vowel (hüir, hu·ir), and a y before it
  then behaves as it does before any other vowel.
- A syllable doesn't close and open again, so a closed vowel between more open ones never joins both
  (blanca | o‿azul) unless I mark it. "la hiedra del muro" and "ya he amado tanto" are too long for
  5 without `la_hiedra` and `ya_he_amado`. The vowels part after the last stress if they can
  (ca~í·a). Or else they part where they're apart anyway and a join would be most forced, or failing
  that between the words, and of equal places at the first. That parting needs no license.

### Rhyme

- The whole input is one poem, so rhyme letters carry across stanzas. Lines that don't fit still
  get theirs. Capitals are for lines that should have nine syllables or more, adding up any
  halves, and after z comes a2.
- In full rhyme, b and v sound alike, and so do j and a soft g, z and a soft c, and ll, y and an i
  between vowels (aleluia, aleluïa, tuya).
- With `--seseo`, an s just before a z or a soft c makes one sound with it (fasces, haces). An ss or
  a zz is still two sounds, and an x keeps its own s before a soft c.

### Halves

- Nothing joins across the cut. Reasons for UNCOUNTED are judged on the whole line.
- A weak cut weighs 8, even at a `|`. The least total weight wins, and then the earliest cut.
- My `||` needs no license. A line with two, or with one at its edge, can't be counted, but any
  other reason is reported first.
- The bars of `||` have to touch, so `| |` is a plain break. `|||` is one cut, and `||||` is two.
- NO FIT gives the halves' counts without licenses, at the permitted cut where they miss by least in
  total, and the earliest of equals. That may be a weak cut. The word is quoted as it's written.
- Blanks may stand around the `+` in a length, as they may around a comma.

### Beats

- Halves need no beats even if they have 11 each, or 11 in all.
- Licenses that join and part may mix. Of equal readings, the one with a license at the first place
  where they differ is taken.
- A closed vowel between more open ones may part on either side to get the beats. Its usual parting
  needs no license, and is kept if two equal readings first differ there and neither has a license.
  Parting on the other side weighs the licenses that it takes. So `blanca‿o | azul` is a hiatus, and
  `ca~í·a` and `ca·í~a` are equals, of which the first is printed.
- A line that can't have 11 is too short or too long, and not OFF BEAT. The stresses that are listed
  under OFF BEAT are those of the line's reading without `--rhythm`.

### Brief readings

- A brief reading leaves out even my own dots and signs where vowels meet, if it can. Pasted back,
  it has to join and part the same vowels, and need no license. If it wouldn't, signs are put back
  where it would be misread: first a break before a glide that a license parts (verte y | hu·ida),
  then my marks, and then any others. If that's still not enough, the line has a sign wherever
  vowels meet, except in a plain diphthong.
- A `·` that only says where consonants divide (sub·rayar) is left out.
- A diaeresis is part of its letter, so it stays, and needs no dot beside it (süave).
