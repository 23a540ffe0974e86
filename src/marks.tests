import random
import ./readings { meetings, natural_length }
import ./verse { Verse }

test "a diaeresis is a mark, except in güe and güi" {
  expect meetings(each("süave", "su·ave", "sü·ave", "ruïdo", "RÜIDO", "güante"))
    == [:marked(:split)]
  expect meetings(each("agüero", "averigü'el")) == [:free(:harsh_diaeresis)]
  expect meetings("la hüida") == [:free(:unstressed_hiatus), :marked(:split)]
}

test "a diaeresis with no vowel beside it in its word parts it from the next word's" {
  expect meetings(each("mï alma", "la ïra", "casï ardo", "la hümana")) == [:marked(:split)]
  expect meetings("casa y ïra") == [:free(:unstressed_hiatus), :marked(:split)]
  expect meetings("la Müller") == []
  expect Verse.read("mï_alma") fails Problem.two_marks("alma")
}

test "a mark never moves the stress" {
  expect natural_length("Sïon") == 3
  expect natural_length("glo·ri·a") == 2
  expect natural_length("po~eta") == 2
}

test "a mark that can't be obeyed is refused" {
  expect Verse.read("el_alma") fails Problem.nothing_to_join("alma")
  expect Verse.read("mi_casa") fails Problem.nothing_to_join("casa")
  expect Verse.read("_alma mía") fails Problem.nothing_to_join("alma")
  expect Verse.read("alma mía_") fails Problem.nothing_to_join("mía")
  expect Verse.read("ca~sa") fails Problem.nothing_to_join("ca~sa")
  expect Verse.read("qu~e") fails Problem.nothing_to_join("qu~e")
  expect Verse.read("so·l") fails Problem.nothing_to_separate("so·l")
  expect Verse.read("s·ol") fails Problem.nothing_to_separate("s·ol")
  expect Verse.read("lle·gu·e") fails Problem.nothing_to_separate("lle·gu·e")
  expect Verse.read("PORQU·'EL") fails Problem.nothing_to_separate("PORQU·'EL")
  expect Verse.read("po~·eta") fails Problem.two_marks("po~·eta")
  expect Verse.read("sü~ave") fails Problem.two_marks("sü~ave")
}

const pieces = "a e i o u ü í h gu qu g q n s l ' qu' gu'".words().list()

fn generate_word(edit rng: random.Rng, piece_count: Size) -> Text {
  "a" + List.filled_by(piece_count, _ => pieces[rng.below(pieces.size)]).join("") + "a"
}

fn vowels_in(letters: [Char]) -> Int { spelling.read(letters)?.vowels.size else 0 }

// The u of llegu or uí would be heard, and so the two sides would have a vowel too many.
test "a break in a word is accepted just if its two sides can be said apart" (seed: u64) {
  var rng = random.new(seed)
  letters = generate_word(edit rng, 1 + rng.below(5)).char_list()
  for at in 1..letters.size {
    (before, after) = (letters[..at], letters[at..])
    marked = "{words.text_of(before)}·{words.text_of(after)}"
    if vowels_in(before) + vowels_in(after) == vowels_in(letters) {
      expect Verse.read(marked) succeeds
    } else {
      expect Verse.read(marked) fails Problem.nothing_to_separate(quoted) and quoted == marked
    }
  }
}

test "a word is only divided where the poet could put a break" (seed: u64) {
  var rng = random.new(seed)
  verse = Verse.read(generate_word(edit rng, 1 + rng.below(5)))
  letters = verse.last_word().letters
  for seam in verse.seams {
    expect vowels_in(letters[..seam.letter]) + vowels_in(letters[seam.letter..])
      == vowels_in(letters)
  }
}
