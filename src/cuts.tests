import random
import ./phrases { Phrase }

fn words_before_cuts(text: Str) -> List<Text> {
  verse = Verse.read(text)
  permitted(verse).map(cut => {
    word = verse.written.words[cut.word - 1].text
    if cut.is_weak { "{word} (weak)" } else { word }
  })
}

test "a line is cut between words, but never at a join, and weakly after an unstressed word" {
  expect words_before_cuts("Donde mi_alma | su·ave, de | Dios")
    == ["Donde (weak)", "alma", "su·ave", "de (weak)"]
  expect words_before_cuts(each("Macarena", "mi_alma", "| po·eta |")).is_empty()
}

test "the poet's || is the only cut, and is never weak" {
  expect words_before_cuts("huerto claro donde || madura | el limonero") == ["donde"]
}

test "a line has one ||, between two words" {
  text =
    each("|| el sol", "el sol ||", "|| sol", "el || sol || sale", "el || || sol", "el || sol ||")
  expect permitted(Verse.read(text)) fails :misplaced_cut
}

fn expect_lines_of_their_own(phrase: Phrase) {
  verse = phrases.read_drawn(phrase.text()) else return
  for cut in permitted(verse) {
    (first, second) = phrase.cut_before(cut.word)
    expect halves.first_half(verse.open, cut) == Verse.read(first).open
    expect halves.second_half(verse.open, cut) == Verse.read(second).open
  }
}

test "each half is what a line of its own would be" (seed: u64) {
  var rng = random.new(seed)
  for word_count in 2..10 {
    expect_lines_of_their_own(phrases.generate(edit rng, word_count))
  }
}

test "so it is when a y, a glide or a small word ends the first half" {
  last = each("y", "e", "a", "huida", "hüida", "hu·ida", "hu~ida", "hielo", "alma", "ante", "ïra")
  before = each("agua", "muy", "sol", "tú,")
  expect_lines_of_their_own(phrases.of([before, last, each("alma", "hielo", "sol")]))
}
