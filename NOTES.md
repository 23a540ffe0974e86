# Notes

## Open questions

- **Which marks do the poets write?** The spec names none. Between words, `_` or `‿` joins and `|`
  breaks. Inside a word, `~` joins, and `·` or a diaeresis (`süave`) separates. They differ because
  nothing else tells `de_un` (two words) from `po~eta` (one), and the last word decides the count.
- **What is "least forced"?** The spec gives no scale. Each license has a weight, and the reading
  with the lowest total wins. The weights are the `License` table in src/meter.stet.
- **What of a line stressed before its third from last syllable** (`entrégamelo`)? The count stops
  one syllable after the last stress, as in the spec's own cases, so that line loses two. Some
  school books take off only one.
- **Should a pause split a long line in two halves, each with its own ending?** The spec lets only
  the last word change the count, so it doesn't. To check an alexandrine by halves, put each half
  on a line of its own and ask for 7.

## Rules that must always hold

1. My joins and breaks are never overridden. If one can't be obeyed, I'm told.
2. A line stressed on its last syllable gains one, and one stressed on its third from last loses
   one.
3. A line that's said to fit has exactly the length that I asked for, and no other reading of that
   length is less forced.
4. A line is said not to fit only if no reading fits, and then it's shown as I wrote it.
5. A reading has all my letters, in my order, divided by the rules of Spanish spelling.
6. Two lines get the same rhyme letter only if they rhyme, and always if they do.
