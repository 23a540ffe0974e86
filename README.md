# verso, a Spanish verse counter

Counts the syllables in each line of a Spanish poem. It finds the least forced way to read the line
at the length you ask for, obeys the poet's marks, and prints that reading and the rhyme pattern.

## Running it

Build it with `stet release -o out/verso`. Then give it a UTF-8 file, or a poem on standard input:

    $ out/verso -n 8 <<END
    # A la Virgen
    Madre de la Soledad,
    mi alma te espera en vela;
    tu mirada me consuela
    con süave_y eterna piedad.
    END
    line  count      rhyme  reading
       2  8 (7+1)    a      Ma·dre de la So·le·dad,
       3  8          b      mi | al·ma te‿es·pe·ra‿en ve·la;
                              hiatus: mi | alma
       4  8          b      tu mi·ra·da me con·sue·la
       5  TOO LONG   a      con süave_y eterna piedad.
                              too long for 8: it counts 10, and at least 10 if forced

    Rhyme: abba
    Lines that fit: 3 of 4

- `-n 8` asks for eight syllables in every line. A list, such as `-n 7,5` for a seguidilla or
  `-n 7,11,7,7,11` for a lira, goes round within each stanza.
- `--seseo` lets z and a soft c rhyme with s, as in *cruz* and *Jesús*.
- Blank lines part the stanzas. A line that begins with `#`, such as a title, isn't counted.
- `8 (7+1)` is seven syllables, plus one for ending on the stress.
- Each license that a reading needs is named under it: a *hiatus* parts two words, a *diaeresis*
  parts a diphthong, and a *synaeresis* joins two syllables of a word.
- In a pattern, `-` is a line with no rhyme, and `?` is one that couldn't be counted. The
  assonance (rhyme of vowels alone) is printed if it differs from the full rhyme.

It exits with 0 if every line fits, 1 if any doesn't or can't be counted, 2 for a wrong option or
input that can't be used, and 3 if the report couldn't be written.

## The poet's marks

| Where         | To join                  | To keep apart                     |
|---------------|--------------------------|-----------------------------------|
| Between words | `mi_alma` or `mi‿alma`   | `mi \| alma`, which is a pause    |
| Inside a word | `po~eta`                 | `su·ave`, or a diaeresis: `süave` |

`_` and `|` always end a word, so don't use them inside one. Punctuation alone doesn't stop a join.
A reading is printed in these same marks, so it can be pasted back into the poem to fix it for good.

## What's proved, and what's tested

First the program works out, from the spelling and the marks, which of a line's vowels may join or
part, and where its last stress is. That part is only tested. Given what it finds, this is proved
for every line and length:

- The chosen reading obeys every join and break that was found.
- A line stressed on its last syllable gains one, and one stressed on its third from last loses one.
- A line is said to fit only if the chosen reading has exactly that length, and no reading of that
  length is less forced, by the weights in src/meter.stet.
- A line is called too short or too long only if every reading is. The text that's passed to the
  report is then the line as it was written.
- Two lines are put in the same rhyme if, and only if, the same sounds were found at their ends.

Also only tested: finding those sounds, lettering the rhymes, printing the reading and the report,
stanzas, options and exit codes. The tests use classic poems, compare the search with trying every
reading, and read generated lines' printed readings back in.

NOTES.md has the open questions, and the finer rules.
