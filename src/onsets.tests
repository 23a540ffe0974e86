import random
import ./phrases
import ./readings { natural_length }
import ./verse { Verse }

test "a y between vowels is a consonant, even beside a closed one" {
  expect natural_length(each("muy alto", "soy uno", "tú y ella", "mí y algo")) == 3
  expect natural_length("soy un fue, y un será, y un es cansado") == 11
  expect natural_length("En el hoy y mañana y ayer, junto") == 11
  expect natural_length(each("agua y hielo", "agua y sombra")) == 4
  expect natural_length("muy_alto") == 2
}

// Words whose first vowel a mark has made a full one, and the same with a consonant to do that.
const parted_glides = [
  ("hüir", "hundir"),
  ("hu·ir", "hundir"),
  ("huïr", "hundir"),
  ("HÜ·IDA", "hundida"),
  ("hu·í·a", "hundía"),
  ("hu·eso", "humero"),
  ("hïelo", "hilero"),
  ("hi·ato", "hilado"),
]

test "a glide that a mark makes a full vowel meets the words before as any vowel does" (seed: u64) {
  var rng = random.new(seed)
  opening = phrases.generate(edit rng, 1 + rng.below(3)).text()
  for between in [" ", "_", " | ", " y ", " y_", "_y ", " | y ", " y | ", ", y y ", " o "] {
    for (parted, plain) in parted_glides {
      expected = phrases.read_drawn("{opening}{between}{plain}") else continue

      count = expected.seams.size + 1 - expected.last_word().vowels.size
      expect Verse.read("{opening}{between}{parted}").open.gaps[..count]
        == expected.open.gaps[..count]
    }
  }
}
