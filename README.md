# verso, a Spanish verse counter

Counts the syllables in each line of a Spanish poem. It finds the least forced way to read the line
at the length you ask for, obeys the poet's marks, and prints that reading and the rhyme pattern.

## Running it

Build it with `stet release -o out/verso`. Then give it a UTF-8 file, or a poem on standard input:

    $ out/verso -n 8 <<END
    # A la Virgen
    Madre de la Soledad,
    mi alma te espera en vela;
    tu mirada me consuela
    con süave_y eterna piedad.
    END
    line  count      rhyme  reading
       2  8 (7+1)    a      Ma·dre de la So·le·dad,
       3  8          b      mi | al·ma te‿es·pe·ra‿en ve·la;
                              hiatus: mi | alma
       4  8          b      tu mi·ra·da me con·sue·la
       5  TOO LONG   a      con süave_y eterna piedad.
                              too long for 8: it counts 10, and at least 10 if forced

    Rhyme: abba
    Lines that fit: 3 of 4

- `-n 8` asks for eight syllables in every line. A list, such as `-n 7,5` for a seguidilla or
  `-n 7,11,7,7,11` for a lira, goes round within each stanza.
- `-n 7+7` asks for two halves of seven, as in an alexandrine. Any length in a list may have halves,
  as in `-n 5+5,5`.
- `--rhythm` also checks the beats of each line that should have 11.
- `--seseo` lets z and a soft c rhyme with s, as in *cruz* and *Jesús*, or *fasces* and *haces*.
- `--brief` prints each reading as ordinary text, with signs at its licenses.
- Blank lines part the stanzas. A line that begins with `#`, such as a title, isn't counted.
- `8 (7+1)` is seven syllables, plus one for ending on the stress.
- Each license that a reading needs is named under it: a *hiatus* parts two words, a *diaeresis*
  parts a diphthong, and a *synaeresis* joins two syllables of a word.
- In a pattern, `-` is a line with no rhyme, and `?` is one that couldn't be counted. The
  assonance (rhyme of vowels alone) is printed if it differs from the full rhyme.

It exits with 0 if every line fits, 1 if any doesn't or can't be counted, 2 for a wrong option or
input that can't be used, and 3 if the report couldn't be written. If a pipe's reader goes away, as
after `| head`, it stops quietly with 141.

## The poet's marks

| Where         | To join                  | To keep apart                     |
|---------------|--------------------------|-----------------------------------|
| Between words | `mi_alma` or `mi‿alma`   | `mi \| alma`, which is a pause    |
| Inside a word | `po~eta`                 | `su·ave`, or a diaeresis: `süave` |

`_` and `|` always end a word, so don't use them inside one. `~`, `·` and an apostrophe don't, so
`mi·Dios` and `pa'ti` are each stressed as one word. Punctuation alone doesn't stop a join. A
reading is printed in these same marks, so it can be pasted back into the poem to fix it for good.

A `·` can't stand beside the silent u of gu or qu, so a line with `llegu·e` or `aq·uí` isn't
counted.

A diaeresis never moves the stress, and stands only on i or u. So write `oír` and `po·eta`, not
`oïr` and `poëta`.

## Halves and beats

With halves, a line is cut between two words, never at a join, and each half is read as a line of
its own, with its own ending. The reading shows the cut as `||`. A cut after an unstressed word is a
license, a *weak cut*, and weighs more than any other. Write `||` yourself to fix the cut, once and
between two words. Without halves, it's a plain break. If no cut fits, the count reads NO FIT.

    line  count      rhyme  reading
       1  7+7        -      y‿un huer·to cla·ro don·de || ma·du·ra‿el li·mo·ne·ro;
                              weak cut: donde || madura
       2  NO FIT     -      Los suspiros se escapan de su boquita de fresa,
                              not 7+7: it counts 7+8, cut after "escapan"

With `--rhythm`, a line of 11 has to be stressed on syllable 6, or on both 4 and 8, and licenses are
chosen to put the stresses there. If none can, the count reads OFF BEAT. Other lengths, and halves,
aren't checked for beats.

       1  OFF BEAT   -      que en la madrugada sale a la calle
                              off beat: it's stressed on 5 7 10, and needs 6, or 4 and 8

These words are unstressed, ignoring capitals, `·` and `~`, unless they end a line or a half:

    el la lo los las al del a ante con contra de desde en entre hacia hasta
    para por sin sobre tras me te se le les nos os mi mis tu tus su sus y e o u
    ni que si pero sino mas pues aunque porque como cuando donde quien tan

Spelling alone decides. So the verbs *para* and *como* and the nouns *sobre* and *sino* are taken as
unstressed, and *bajo* and *nuestro* always as stressed. A word in -mente also has the stress of the
part before, even if it's no adverb (*clemente*). Licenses are weighed by these same stresses, with
or without `--rhythm`.

## Brief readings

With `--brief`, a line that fits is printed without the dots between its syllables, and without the
signs where vowels join or part between words with no license. Each license keeps its sign
(`mi | alma`, `Tri·ana`, `po~eta`, `mi‿hueso`), and a line in halves keeps its `||`. The same reading
is chosen, and the rest of the report is the same. It works with any lengths and any other option.

    without:  mi | al·ma te‿es·pe·ra‿en ve·la;
    with:     mi | alma te espera en vela;

A brief reading can still be pasted back, so it keeps a sign that it would be misread without, even
if that's no license. That's usually a mark of the poet's, as in `la‿hiedra del muro`, and now and
then a parting beside a license, like the first in `blanca | y | alta`. The poet's `~` always stays,
and so does a `|` where no vowels meet. Only the licenses are named under the line.

## Words to write out

A line is UNCOUNTED if it has a digit, a word with no vowel (*Sr.*), a Roman numeral or an
abbreviation, and the note under it says what to write out.

- A numeral is a whole word in capitals that's the standard form of a number from 1 to 3999, such as
  IV or MCMLIV. MI and DI are always words, and so is VI in a line that has no small letter.
- An abbreviation is a whole word on this list, or one of them with an s added, in any mix of
  capitals and small letters, with or without a full stop:

      Ntro Ntra Sra Sres Srta Sto Sta Stmo Stma Smo Sma Hdad Hno Hna Dña Dra
      Avda Pza Ud Rvdo Rvdmo Excmo Excma Ilmo Ilma Fco etc

So numerals in small letters (*xvi*), VI in a line of capitals, and abbreviations that aren't listed
(*pág.*) are still read as they're spelled, with no warning.

## What's proved, and what's tested

What's called proved here holds for every poem and length. The numbers are those of the rules in
NOTES.md.

**Every rule below depends on these steps, which are only tested:**

- Reading the input: the options, splitting the text into lines, dropping invisible characters,
  composing accents, and telling verse from titles and ornaments.
- Choosing what a line is checked for: parting the stanzas, going round the list of lengths, and
  sending the line to the check for its length, its halves or its beats.
- Spanish spelling: which characters are letters, marks or punctuation, which can be inside a word,
  which letters are vowels or silent, how open each vowel is, which vowels make a diphthong, and
  whether a word ends in a vowel. A slip here could give a wrong count despite the proofs.
- Writing the report: its layout, the wording of the notes, the words that they quote, and the exit
  code.

**These are proved:**

1. **Marks.** Each mark inside or between words is obeyed just where it was written, or else the
   line isn't counted. No other place is treated as marked. A line with a `·` beside a silent u is
   never counted. Only tested: which u is silent, which ü is a diaeresis, which diaeresis is a break
   between words, and that a join, or a `·` inside a word, is only refused when it can't be obeyed.
2. **The ending.** A line gains one if its last word is stressed on the line's last syllable, and
   loses one if on the third from last. A word is stressed on its written accent, or else on its
   last or second from last syllable, as its ending requires. Only tested: the list of those
   endings, which vowel of a diphthong takes the stress, and whether an accented word in -mente is
   an adverb.
3. **A line that fits** has exactly the length that was asked for, and no reading of that length is
   less forced. Its text, its count and the names of its licenses all come from that one reading.
   Only tested: which license a place needs, and the order of the licenses' weights.
4. **A line that doesn't fit** isn't rewritten, and is called too short or too long only if every
   reading is. A reading may join or part any two vowels that have no consonant or mark between
   them. The one limit is that a vowel between two more open ones, like the í of *caía*, has to part
   from one or the other, unless only diphthongs and the poet's joins hold them together. A line of
   just words, blanks and punctuation is always counted, unless rule 7 applies. Only tested: the
   numbers in the note under the line.
5. **A printed reading** has all the line's letters in order, and never joins vowels across a
   consonant. Without `--brief`, the sign for each join or break stands between its own two vowels.
   Only tested: where a run of consonants divides, and the spaces, punctuation and pauses that are
   printed between words.
6. **Rhyme.** Anywhere in the poem, two lines get the same letter, small or capital, if and only if
   the same sounds were found at their ends. The same goes for assonance. Only tested: finding those
   sounds, and so whether two words really rhyme. So are the order of the letters, the capitals, and
   the `-` for a line with no rhyme.
7. **Words to write out.** A line with a Roman numeral, a listed abbreviation or a word with no
   vowel gets no count and no rhyme letter. The numerals are exactly those described above. Only
   tested: which abbreviations are on the list, and that the note names the first such word.

Rules 1, 3 and 4 are proved for halves and beats too:

- **Halves.** A line fits if and only if its halves can have their lengths at some permitted cut.
  The reading that's printed obeys the marks and is the least forced, with the earliest cut if
  there's a tie. The permitted cuts, and the lines that are refused for their `||`, are just those
  described above. Only tested: finding `||` in the text, which words are unstressed, that a half's
  vowels meet as they would in a line of their own, and the counts under NO FIT.
- **Beats.** A line fits if and only if some reading that obeys the marks has 11 and the beats, and
  no such reading is less forced than the one that's printed. A line that can't have 11 gets the
  answer that it would without `--rhythm`. Only tested: which vowels are stressed, which of two
  equal readings is printed, and the stresses that are listed under OFF BEAT.

These are proved as well:

- **`--brief`** (rule 9) changes nothing but the text of a line that fits, and the same reading is
  chosen. Each license and the cut keep their signs. The other dots, and the other signs where
  vowels meet between words, are left out unless the program finds that the line would be misread.
  It checks that on every call, by reading the brief text back. Only tested: that check, and that
  the signs it puts back are enough. They may be more than the line needs. If a brief text ever
  couldn't be read back, the program would stop with an error.
- **No line of verse is skipped.** Each is checked once, in order, and both totals under the report
  count those lines.
- **No index or sum in the program's own code can crash it.** That leaves out the libraries, and
  running out of memory.

**These are only tested:** that a printed reading, full or brief, can be pasted back (rule 8), that
having halves, beats and `--brief` changes no answer when they aren't asked for,
and that a mark never changes a word's rhyme (rule 10). Speeds were measured by hand.

The tests use classic poems, compare the searches with trying every way to say or cut a line,
compare the report's letters with a plain model, and read generated lines' printed readings back in.

NOTES.md has the finer rules, and REVIEWS.md has what reviews have found.
