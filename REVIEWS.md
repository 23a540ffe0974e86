# Reviews

## 2027-01-09, of a494639

One small bug was found, in rhyme. None was found in the counts, halves, beats or `--brief`.

### Bug: a diaeresis on an i between vowels changes the rhyme

With `-n 8`:

    cantemos el aleluïa
    que toda la gloria es tuya

- **The right answer** is `Rhyme: aa`. NOTES.md says that a mark never changes a word's rhyme, and
  that an i between vowels rhymes with y. Both `aleluia` and `alelu·i·a` do get `aa`, and the second
  is the same separation, written with the other mark.
- **The program prints** `Rhyme: --` and `Assonance: aa`, with no warning. `aleluïa` doesn't even
  rhyme with `aleluia`. So it is with `paranoïa` and `Maïa`.

### Gaps for the owner to decide on

README.md or NOTES.md names each of these, so they aren't bugs. But each gives an answer that could
mislead, with no warning. They're at `-n 8` unless another length is given.

- **A numeral or abbreviation that isn't recognized is counted as it's spelled.** `llegaste en el
  siglo xvi` and `VIVA EL PAPA PABLO VI` both fit, and rhyme with *ti*. `la Vda. del carpintero` is
  too short, though it fits with *viuda*. *Pbro.* and *Emmo.* aren't listed either.
- **A sign can move a line's last stress.** `te rezo cada dí|a` fits, though with `dí·a` it's too
  short. `toda mi vida es pa'ti` gets a needless hiatus and loses its rhyme, and so does
  `lo que más quisiera oïr`. `Madre de la Soleda'` is too short.
- **Spelling alone decides the beats** (`-n 11 --rhythm`). `que el pan de la vida alimente el alma`
  passes on a beat that the verb doesn't have, while the same line with *acaricie* is OFF BEAT.
  `la Virgen María para en la puerta` is OFF BEAT, while with *reza* it passes.
- **A brief reading may keep a mark that it doesn't need.** At `-n 5`, `la_hu·ida mía` is printed as
  `la‿hu·ida mía`, though `la hu·ida mía` is read the same way.

### What was tried

- A sonnet and 17 other lines of eleven, with `--rhythm --brief`, and about 45 words for rhyme.
- 30,000 generated lines, thick with vowels, marks, apostrophes and punctuation, at 16 settings. The
  55,728 readings that fit all pasted back, both full and brief. `--brief` changed no count, note or
  letter, capitals and decomposed accents changed no answer, and the halves at a `||` got the
  answers that they get as lines of their own.
- Each mark at each place in about 90 words, to see if the rhyme changed. That found the bug.
- Mixed line ends, page breaks, invisible characters, ornaments, the smallest and largest lengths,
  wrong options, a folder, empty input, and the report piped back in.
- 300,000 lines (6 s with `--rhythm --brief`), 161,051 different rhymes, and a line of 350,000 words
  (about a second each).
