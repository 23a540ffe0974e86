# verso, a Spanish verse counter

verso is for an editor who has to check the meter of Spanish poems. Neighboring vowels may be said
together or apart, so a line can often be counted in several ways. verso finds the least forced way
to read each line at the length that you ask for, and obeys any marks that the poet has put in it.
It prints that reading and the poem's rhyme pattern. It never rewrites a line that doesn't fit.

## Checking a poem

Build the program with `stet release -o out/verso`. Then give it the number of syllables that a line
should have, and the poem. You can name a UTF-8 file, as in `out/verso -n 8 poem.txt`, or send the
poem to standard input:

```sh
out/verso -n 8 <<'END'
# A la Virgen
Madre de la Soledad,
mi alma te espera en vela;
tu mirada me consuela
con süave_y eterna piedad.
END
```

```text
line  count      rhyme  reading
   2  8 (7+1)    a      Ma·dre de la So·le·dad,
   3  8          b      mi | al·ma te‿es·pe·ra‿en ve·la;
                          hiatus: mi | alma
   4  8          b      tu mi·ra·da me con·sue·la
   5  TOO LONG   a      con süave_y eterna piedad.
                          too long for 8: it counts 10, and at least 10 if forced

Rhyme: abba
Lines that fit: 3 of 4
```

- Blank lines part the stanzas. A line that begins with `#`, such as a title, isn't counted.
- The last word's stress changes the count, so `8 (7+1)` means seven syllables, plus one for ending
  on the stress.
- A *license* is a departure from ordinary speech, and each one that a reading needs is named under
  it. A *hiatus* parts two words, a *diaeresis* parts a diphthong, and a *synaeresis* joins two
  syllables of a word. A *forced join* runs a vowel into a glide, as in *mi‿hueso*. Some licenses
  weigh more than others, and the least forced reading is the one whose licenses weigh least.
- In a pattern, `-` is a line with no rhyme, and `?` is one that couldn't be counted. The
  assonance, which is the rhyme of vowels alone, is printed too if it differs from the full rhyme.

These are the options:

- `-n 8` asks for eight syllables in every line. A list, such as `-n 7,5` for a seguidilla or
  `-n 7,11,7,7,11` for a lira, goes round within each stanza.
- `-n 7+7` asks for two halves of seven, as in an alexandrine. Any length in a list may have halves,
  as in `-n 5+5,5`.
- `--rhythm` also checks the beats of each line that should have 11.
- `--seseo` lets z and a soft c rhyme with s, as in *cruz* and *Jesús*, or *fasces* and *haces*.
- `--brief` prints each reading as ordinary text, with signs at its licenses.

The program exits with 0 if every line fits, and with 1 if any doesn't or can't be counted. It exits
with 2 for a wrong option or input that can't be used, and with 3 if the report couldn't be written.
If a pipe's reader goes away, as after `| head`, it stops quietly with 141.

## The poet's marks

| Where         | To join                  | To keep apart                     |
|---------------|--------------------------|-----------------------------------|
| Between words | `mi_alma` or `mi‿alma`   | `mi \| alma`, which is a pause    |
| Inside a word | `po~eta`                 | `su·ave`, or a diaeresis: `süave` |

Punctuation alone doesn't stop a join. A reading is printed in these same marks, so it can be pasted
back into the poem to fix it for good.

If a mark can't be obeyed, the line is UNCOUNTED, and a note says why. A `·` can't stand beside the
silent u of gu or qu, as in `llegu·e` or `aq·uí`. A diaeresis stands only on i or u, so write
`po·eta` and not `poëta`.

## Halves

With halves, a line is cut between two words, never at a join, and each half is read as a line of
its own, with its own ending. The reading shows the cut as `||`. A cut after an unstressed word is a
license, a *weak cut*, and weighs more than any other. Write `||` yourself to fix the cut, once and
between two words. Without halves, it's a plain break. If no cut fits, the count reads NO FIT.

```sh
out/verso -n 7+7 <<'END'
y un huerto claro donde madura el limonero;
Los suspiros se escapan de su boquita de fresa,
END
```

```text
line  count      rhyme  reading
   1  7+7        -      y‿un huer·to cla·ro don·de || ma·du·ra‿el li·mo·ne·ro;
                          weak cut: donde || madura
   2  NO FIT     -      Los suspiros se escapan de su boquita de fresa,
                          not 7+7: it counts 7+8, cut after "escapan"

Rhyme: --
Lines that fit: 1 of 2
```

## Beats

With `--rhythm`, a line of 11 has to be stressed on syllable 6, or on both 4 and 8, and licenses are
chosen to put the stresses there. If none can, the count reads OFF BEAT. Other lengths, and halves,
aren't checked for beats.

```sh
out/verso -n 11 --rhythm <<'END'
la suave mirada de una madre
que en la madrugada sale a la calle
END
```

```text
line  count      rhyme  reading
   1  11         -      la su·a·ve mi·ra·da de‿u·na ma·dre
                          diaeresis: su·ave
   2  OFF BEAT   -      que en la madrugada sale a la calle
                          off beat: it's stressed on 5 7 10, and needs 6, or 4 and 8

Rhyme: --
Assonance: AA
Lines that fit: 1 of 2
```

Every word is stressed except for these, in which capitals, `·` and `~` make no difference. Even
these are stressed at the end of a line or a half.

    el la lo los las al del a ante con contra de desde en entre hacia hasta
    para por sin sobre tras me te se le les nos os mi mis tu tus su sus y e o u
    ni que si pero sino mas pues aunque porque como cuando donde quien tan

A word in -mente also has the stress of the part before that ending. Licenses are weighed by these
same stresses, with or without `--rhythm`.

## Brief readings

With `--brief`, a line that fits is printed without the dots between its syllables, and without the
signs where vowels join or part between words with no license. Each license keeps its sign
(`mi | alma`, `Tri·ana`, `po~eta`, `mi‿hueso`), and a line in halves keeps its `||`. The same reading
is chosen, and the rest of the report is the same. It works with any lengths and any other option.

```sh
out/verso -n 8 --brief <<'END'
mi alma te espera en vela;
Triana cruza su puente,
END
```

```text
line  count      rhyme  reading
   1  8          -      mi | alma te espera en vela;
                          hiatus: mi | alma
   2  8          -      Tri·ana cruza su puente,
                          diaeresis: Tri·ana

Rhyme: --
Lines that fit: 2 of 2
```

A brief reading can still be pasted back, so it keeps a sign that it would be misread without, even
if that's no license. That's usually a mark of the poet's, as in `la‿hiedra del muro`, and now and
then a parting beside a license, like the first in `blanca | y | alta`. The poet's `~` always stays,
and so does a `|` where no vowels meet. Only the licenses are named under the line.

## Words to write out

A line is UNCOUNTED if it has a digit, a word with no vowel (*Sr.*), a Roman numeral or an
abbreviation, and the note under it says what to write out.

- A numeral is a whole word in capitals that's the standard form of a number from 1 to 3999, such as
  IV or MCMLIV. MI and DI are always words, and so is VI in a line that has no small letter.
- An abbreviation is a whole word on this list, or one of them with an s added, in any mix of
  capitals and small letters, with or without a full stop:

      Ntro Ntra Sra Sres Srta Sto Sta Stmo Stma Smo Sma Hdad Hno Hna Dña Dra
      Avda Pza Ud Rvdo Rvdmo Excmo Excma Ilmo Ilma Fco etc

## Limits

verso goes by spelling alone, and gives no warning in any of these cases.

- **Capitals need their accents.** `DIA` and `MARIA` are read as they're spelled, so they don't get
  the count or the rhyme of `DÍA` and `MARÍA`.
- **A numeral or an abbreviation that isn't recognized is read as it's spelled.** That goes for a
  numeral in small letters (*xvi*), for VI in a line of capitals, and for an abbreviation that isn't
  listed above (*pág.*, *Vda.*, *Pbro.*).
- **A sign in the wrong place can move a line's last stress,** and so change its count and its
  rhyme. `_` and `|` always end a word, so `dí|a` is two words. `~`, `·` and an apostrophe don't, so
  `mi·Dios` and `pa'ti` are each stressed as one. Neither a diaeresis nor a final apostrophe stands
  for an accent, so write `oír` and `Soledá`, and not `oïr` and `Soleda'`.
- **A word's meaning doesn't affect its stresses.** The verbs *para* and *como* and the nouns
  *sobre* and *sino* are taken as unstressed, and *bajo* and *nuestro* always as stressed. A word in
  -mente gets a second stress even if it's no adverb (*clemente*, *alimente*).
- **A brief reading may keep a sign that it doesn't need.** At `-n 5`, `la_hu·ida mía` is printed as
  `la‿hu·ida mía`, though `la hu·ida mía` is read in the same way.

## What's proved, and what's only tested

The proofs hold for every poem, but they take the program's knowledge of Spanish as given. That is
only tested, so a slip in it could still give a wrong answer. It covers what kind each character is,
which vowels make a diphthong, where consonants divide, which vowels are stressed, which diaeresis
is a mark, which license a place needs and what that weighs, and how a word's ending sounds.

Given that, these things are proved:

- Each join or break that the poet marks is obeyed just where it stands, or else the line isn't
  counted.
- A line with a Roman numeral, a listed abbreviation or a word with no vowel gets no count and no
  rhyme letter. Any other line of just words and punctuation is counted.
- A line gains one if it's stressed on its last syllable, and loses one if on its third from last.
- A line that's said to fit has the length, the halves or the beats that it should, and no other
  reading that has them is less forced. Its text and its licenses come from that one reading.
- A line is said not to fit only if no reading that obeys its marks does, and it isn't rewritten.
  Here a reading may join any vowels that meet, except that one between two more open ones, like the
  í of *caía*, can't join both unless only diphthongs and the poet's joins hold them together.
- A printed reading has all the line's letters in order, and never joins vowels across a consonant.
- Two lines get the same rhyme letter if and only if the same sounds were found at their ends.
- `--brief` changes nothing but the text of a line that fits, and keeps each license's sign.
- Each line of verse is checked once, in order, and is counted in the totals.

These are only tested: reading the options, finding the lines, the stanzas and each `||`, going
round the list of lengths, and which abbreviations are listed. So are the report's layout, its notes
and the exit code, and that a half's vowels meet as they would in a line of their own, that a mark
never changes a word's rhyme, and that a reading can be pasted back. The tests use classic poems and
generated lines, and compare the searches with trying every way to say or cut a line.

`stet prove --thorough` checks the proofs, and `stet test --thorough --scripts` runs the tests.
NOTES.md has the rules that must always hold, and the finer ones that this page leaves out.
