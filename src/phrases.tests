// Generates lines of verse, from words that are chosen for the ways in which their vowels meet.
import random
import ./verse { Verse }

const vocabulary = """
  a y o e oh hoy rey muy mi la que de el donde sol alma aire día veía caía oí dio está poeta héroe
  aéreo suave süave hueso hiedra huida ahora gloria Dios Europa aleluia po~eta cru·el mï noche
  Virgen lágrima dulcemente eternamente fríamente íntimamente hondamente realmente
  cuando guarda hüir hu·ida pa'qu'el agüero pa'lante ¡ay! tú,
  """.words()
  .list()

const spaces: List<Text> = [" ", " ", " ", " ", " ", ", ", "-", "_", " | "]

// Each word has the space before it, which is left off the first one.
pub data Phrase { pieces: List<(Text, Text)> }

pub fn of(words: [Str]) -> Phrase { Phrase { pieces: words.map(word => (" ", "{word}")) } }

pub fn generate(edit rng: random.Rng, word_count: Size) -> Phrase {
  var pieces = List<(Text, Text)>()
  for _ in 0..word_count {
    pieces.push((spaces[rng.below(spaces.size)], vocabulary[rng.below(vocabulary.size)]))
  }

  Phrase { pieces }
}

fn text_of(pieces: [(Text, Text)]) -> Text {
  pieces[0].1 + pieces[1..].map(((space, word)) => space + word).join("")
}

pub fn Phrase.text(self) -> Text { text_of(@pieces) }

pub fn Phrase.cut_before(self, word: Size) -> (Text, Text) {
  (text_of(@pieces[..word]), text_of(@pieces[word..]))
}

// Returns none if a mark was drawn where it can't be obeyed. Any other refusal fails the test.
pub fn read_drawn(text: Str) -> Verse? {
  Verse.read(text) catch :nothing_to_join(_) | :two_marks(_) { none }
}
