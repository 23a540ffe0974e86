# Reviews

The three bugs below are fixed, and so is the gap about *cuando*. The owner has chosen to keep the
other gaps.

## 2027-01-09, of a494639

One small bug was found, in rhyme. None was found in the counts, halves, beats or `--brief`.

### Bug: a diaeresis on an i between vowels changes the rhyme

With `-n 8`:

    cantemos el aleluïa
    que toda la gloria es tuya

- **The right answer** is `Rhyme: aa`. NOTES.md says that a mark never changes a word's rhyme, and
  that an i between vowels rhymes with y. Both `aleluia` and `alelu·i·a` do get `aa`, and the second
  is the same separation, written with the other mark.
- **The program prints** `Rhyme: --` and `Assonance: aa`, with no warning. `aleluïa` doesn't even
  rhyme with `aleluia`. So it is with `paranoïa` and `Maïa`.

### Gaps for the owner to decide on

README.md or NOTES.md names each of these, so they aren't bugs. But each gives an answer that could
mislead, with no warning. They're at `-n 8` unless another length is given.

- **A numeral or abbreviation that isn't recognized is counted as it's spelled.** `llegaste en el
  siglo xvi` and `VIVA EL PAPA PABLO VI` both fit, and rhyme with *ti*. `la Vda. del carpintero` is
  too short, though it fits with *viuda*. *Pbro.* and *Emmo.* aren't listed either.
- **A sign can move a line's last stress.** `te rezo cada dí|a` fits, though with `dí·a` it's too
  short. `toda mi vida es pa'ti` gets a needless hiatus and loses its rhyme, and so does
  `lo que más quisiera oïr`. `Madre de la Soleda'` is too short.
- **Spelling alone decides the beats** (`-n 11 --rhythm`). `que el pan de la vida alimente el alma`
  passes on a beat that the verb doesn't have, while the same line with *acaricie* is OFF BEAT.
  `la Virgen María para en la puerta` is OFF BEAT, while with *reza* it passes.
- **A brief reading may keep a mark that it doesn't need.** At `-n 5`, `la_hu·ida mía` is printed as
  `la‿hu·ida mía`, though `la hu·ida mía` is read the same way.

### What was tried

- A sonnet and 17 other lines of eleven, with `--rhythm --brief`, and about 45 words for rhyme.
- 30,000 generated lines, thick with vowels, marks, apostrophes and punctuation, at 16 settings. The
  55,728 readings that fit all pasted back, both full and brief. `--brief` changed no count, note or
  letter, capitals and decomposed accents changed no answer, and the halves at a `||` got the
  answers that they get as lines of their own.
- Each mark at each place in about 90 words, to see if the rhyme changed. That found the bug.
- Mixed line ends, page breaks, invisible characters, ornaments, the smallest and largest lengths,
  wrong options, a folder, empty input, and the report piped back in.
- 300,000 lines (6 s with `--rhythm --brief`), 161,051 different rhymes, and a line of 350,000 words
  (about a second each).

## 2027-01-09, of d242cd0

This second review looked where the first didn't: at which license a place needs, and at the parts
of halves and beats that are only tested. Two small bugs were found. The code hasn't changed since
the first review, so its bug is still open.

### Bug: a y before *hüir* isn't a glide, so the line counts one too few

With `-n 8 --brief`:

    ya no puedo verte y hüir
    no puedo verte y hüir

- **The right answer** is that the first line counts 9, and fits only with `forced join: verte‿y`,
  and that the second fits with no license. NOTES.md says that a y between vowels is a glide, which
  the vowel before doesn't normally join, and the diaeresis makes the u a full vowel. Both lines do
  get those answers with *hundir* for *hüir*.
- **The program** passes the first with no license and no warning, by saying `te‿y‿hü` as one
  syllable, and does so with `hu·ir` too. It gives the second a license that it doesn't need,
  `hiatus: verte | y`.

### Bug: the written accent of an adverb in -mente is weighed as unstressed

With `-n 11 --brief`, with or without `--rhythm`:

    el poeta miró fríamente el mar

- **The right answer** is `el po~eta miró fríamente el mar`, which has the beats too. NOTES.md ranks
  a synaeresis with a stressed open vowel (poe·ta) as milder than one with a stressed closed vowel
  (día), and rule 3 asks for the least forced. `el poeta miró fría nieve y mar` does get `po~eta`.
- **The program prints** `el poeta miró frí~amente el mar`, as though the í had no stress.
- So it is with a hiatus. At `-n 8`, `te amaba íntimamente` gets `te | amaba`, between unstressed
  vowels, while `te amaba íntima fuente` gets the milder `amaba | íntima`.
- The count is right, and only the reading and its license are wrong. NOTES.md does say that such an
  adverb is stressed on "men", but under Beats it also gives it the stress of the part before, so
  with `--rhythm` one vowel is both stressed and unstressed. If that's meant, NOTES.md should say so.

### Gaps for the owner to decide on

Both follow from going by spelling alone, so they aren't bugs. They're at `-n 8`.

- **Capitals written without accents are misread, with no warning.** `ERES TU MI DULCE MARIA` fits
  with no license, though with its accents it's too long. `ERES LA LUZ DE MI DIA` is counted as 7+1,
  and doesn't rhyme with *guía*.
- **Splitting *cuando* is taken for a usual diaeresis,** like su·a·ve, though it's listed as an
  unstressed word. `cuando te espera el pueblo` is read with `cu·ando`, while the same line with
  *donde* gets `te | espera`.

### What was tried

- 8,000 generated lines at seven pairs of halves, with no `||`, against each half run as a line of
  its own at every cut. The verdicts, readings, licenses, weak cuts and NO FIT counts all agreed.
- 80,000 generated lines with and without `--rhythm`, against stresses that were worked out apart
  from the program. Every reading that fit had its beats, and every OFF BEAT note listed the right
  stresses. Where the plain reading had the beats already, the changes that were looked at were all
  between equal readings (`caí~a`, `ca~ía`), as NOTES.md allows.
- Six liras by Fray Luis and San Juan at `-n 7,11,7,7,11 --rhythm`, which all fit, and 19 lines of
  eight with dialect, dialogue and capitals.
- A link, a pipe given as the file, a file name that isn't UTF-8, input cut off inside a letter, a
  byte order mark, a repeated option, closed input and output, and a full disk.
- Lines of 240,000 and 300,000 words with halves of up to 200,000, one of them a single run of
  vowels, and a word of 9,000 vowels. Each took under a second.
