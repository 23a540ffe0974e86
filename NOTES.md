# Notes

## Rules that must always hold

1. My joins and breaks are never overridden. If one can't be obeyed, I'm told.
2. A line stressed on its last syllable gains one, and one stressed on its third from last loses
   one.
3. A line that's said to fit has exactly the length, the halves or the beats that I asked for, and
   no other reading that has them is less forced.
4. A line is said not to fit only if no reading that obeys my marks fits, and then it's shown as I
   wrote it.
5. A reading has all my letters, in my order, divided by the rules of Spanish spelling. A brief one
   doesn't show every division.
6. Two lines get the same rhyme letter only if they rhyme, and always if they do.
7. A line with a Roman numeral or a listed abbreviation is never given a count or a rhyme letter,
   and I'm told what to write out.
8. Pasted back, a printed reading fits in the same way.
9. `--brief` changes only how a reading is printed, never which one is chosen.
10. A mark never changes a word's rhyme, whichever mark it is and wherever it stands.

## Other rules

- Between words, `_` or `‿` joins and `|` breaks. Inside a word, `~` joins, and `·` or a diaeresis
  (`süave`) separates.
- There's no warning for a sign that may be in the wrong place. `mi·Dios` and `pa'ti` are read as
  one word, and `dí|a` as two, though at a line's end that moves the stress.
- The count stops one syllable after the last stress, so a line that ends in "entrégamelo" loses
  two.
- Only the last word of a line or a half changes its count. A pause gives no ending of its own.
- The least forced reading is the one whose licenses have the lowest total weight. The weights are
  the `License` table in src/meter.stet.
- From mildest to most forced, a line is lengthened by: a hiatus before its last stress, at
  punctuation, or before another stress; a usual diaeresis (su·a·ve); a hiatus after a stress, or
  between unstressed vowels; and any other diaeresis (ci·e·lo, Di·os).
- Parting a u or ü from the next vowel, just after c, g or q (cu·an·do, lin·gü·is·ta), is never a
  usual diaeresis. It weighs as ci·e·lo does.
- It's shortened by a synaeresis of unstressed vowels (leo·par·do), with a stressed open vowel
  (poe·ta) or with a stressed closed one (día), and last by joining to a glide (mi‿hue·so).
- In weighing licenses, a word in -mente has the stresses that it has for beats, with or without
  `--rhythm` or a written accent. A place before -mente weighs what it would in that part alone
  (su·avemente), and a hiatus before that part's stress is one before a stress (amaba | hondamente).
  Where the two disagree the beats decide, so the e·he of *vehementemente* is unstressed.
- Of equally forced licenses, the earliest in the line is taken, unless that's where a closed vowel
  has to part (ve·í~a más). Any number may be taken.
- A y between vowels, and the i or u of hie-, hue- and hui-, are glides: the vowel before doesn't
  normally join them. But my mark makes that i or u a full vowel (hüir, hu·ir), and a y before it
  then behaves as it does before any other vowel.
- A closed vowel between more open ones never joins both (blanca | o‿azul), unless the poet says
  so. They part after the last stress if they can (ca~í·a). Or else they part where they're apart
  anyway and a join would be most forced, or failing that between the words, and of equal places at
  the first. That parting needs no license.
- A syllable doesn't close and open again unless the poet marks it. So "la hiedra del muro" and "ya
  he amado tanto" are too long for 5 without `la_hiedra` and `ya_he_amado`.
- The last word of a line or a half is always stressed, even if it's "de". An adverb in -mente
  ends and rhymes on the stress of "men", but a verb with -te keeps its accent (cólmente).
- A mark never moves a word's stress. The ü of güe and güi isn't a mark.
- A diaeresis never moves the stress, and stands only on i or u. So "oïr" is stressed on the o, and
  "poëta" isn't counted.
- A diaeresis with no vowel beside it in its word is a break between words (mï | alma, la | ïra).
- A line can't be counted if it has a digit, a letter or sign that isn't Spanish, a word with no
  vowel (Sr.), a join across a consonant or at its edge, or clashing marks in one place. The other
  lines are still counted.
- Nor can it be counted if a `·` stands just before or just after the silent u of gu or qu
  (llegu·e, aq·uí). Any other `·` among the consonants between two vowels is obeyed, even where
  spelling would divide elsewhere (nos·otros).
- Of several words to write out, the first is named, as it's written. One with no vowel (XX, Sr) is
  reported as having none. A `·` or `~` inside a word doesn't change what kind it is.
- A line gets one message. A digit, a sign that isn't Spanish, `_` and `|` in one place, or a join
  at the line's edge is reported before a word to write out.
- A hyphen parts two words. An apostrophe inside a word is silent, and so is the u of qu' or gu'.
  At a word's edge it's punctuation, so "'sta" is taken for Sta and isn't counted, but "'stá" is.
- Any of Unicode's line ends will do, including a word processor's manual line break, and each
  counts in the line numbers. A page break beside an LF adds no line.
- A line of punctuation alone, such as `* * *`, parts stanzas, and so does a `#` line.
- The whole input is one poem, so rhyme letters carry across stanzas. Lines that don't fit still
  get theirs. Capitals are for lines that should have nine syllables or more, adding up any
  halves, and after z comes a2.
- In full rhyme, b and v sound alike, and so do j and a soft g, z and a soft c, and ll, y and an i
  between vowels (aleluia, aleluïa, tuya).
- With `--seseo`, an s just before a z or a soft c makes one sound with it (fasces, haces). An ss or
  a zz is still two sounds, and an x keeps its own s before a soft c.
- A line is printed as written except for control characters, which become �.

### Halves

- A line is cut between two words, never at a join. Each half is read as a line of its own would
  be, and nothing joins across the cut. Reasons for UNCOUNTED are judged on the whole line.
- A cut after an unstressed word is a license that weighs 8, even at a `|`. The least total weight
  wins, and then the earliest cut.
- My `||` fixes the cut, and needs no license. A line with two, or with one at its edge, can't be
  counted, but any other reason is reported first. Without halves, `||` is a plain break.
- The bars of `||` have to touch, so `| |` is a plain break. `|||` is one cut, and `||||` is two.
- NO FIT gives the halves' counts without licenses, at the permitted cut where they miss by least in
  total, and the earliest of equals. That may be a weak cut. The word is quoted as it's written.
- Blanks may stand around the `+` in a length, as they may around a comma.

### Beats

- With `--rhythm`, a line that should have 11 needs a stress on syllable 6, or on both 4 and 8.
  Halves don't, even of 11 each or 11 in all.
- Every word but the unstressed ones has its stress. One that ends in -mente also has the stress of
  the part before, but only one, even if that ends in -mente too (vehementemente).
- That part is taken as a word, so "demente" has no beat on "de", but "clemente" has one on "cle".
- A diaeresis makes an unstressed word a stressed one, so the "mï" of `mï alma` has a beat, and the
  "mi" of `mi | alma` has none.
- Licenses that join and part may mix, and their weights add up. Of equal readings, the one with a
  license at the first place where they differ is taken.
- A closed vowel between more open ones may part on either side to get the beats. Its usual parting
  needs no license, and is kept if two equal readings first differ there and neither has a license.
- Parting on the other side weighs the licenses that it takes. So `blanca‿o | azul` is a hiatus, and
  `ca~í·a` and `ca·í~a` are equals, of which the first is printed.
- A line that can't have 11 is too short or too long. One that can, but never with the beats, is
  OFF BEAT, and the stresses that are listed are those of its reading without `--rhythm`.

### Brief readings

- A brief reading has the sign of each license, and the `||` of a line in halves. It leaves out the
  other dots, and the other signs where vowels meet between words, even my own.
- But pasted back, it has to join and part the same vowels, and need no license. If it wouldn't,
  signs are put back where it would be misread: first a break before a glide that a license parts
  (verte y | hu·ida), then my marks, and then any others. If that's still not enough, the line has a
  sign wherever vowels meet, except in a plain diphthong.
- My `~` always stays, and so does my `|` at a consonant or at a line's edge.
- A `·` that only says where consonants divide (sub·rayar) is left out.
- A diaeresis is part of its letter, so it stays, and needs no dot beside it (süave).
