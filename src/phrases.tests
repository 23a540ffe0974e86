// Generates lines of verse, from words that are chosen for the ways in which their vowels meet.
import random

const vocabulary = """
  a y o e oh hoy rey muy mi la que de el donde sol alma aire día veía caía oí dio está poeta héroe
  aéreo suave süave hueso hiedra huida ahora gloria Dios Europa aleluia po~eta cru·el mï noche
  Virgen lágrima dulcemente eternamente fríamente íntimamente hondamente realmente
  cuando guarda hüir hu·ida pa'qu'el ¡ay! tú,
  """.words()
  .list()

const spaces: List<Text> = [" ", " ", " ", " ", " ", ", ", "-", "_", " | "]

// Each word has the space before it, which is left off the first one.
pub data Phrase { pieces: List<(Text, Text)> }

pub fn of(words: [Str]) -> Phrase { Phrase { pieces: words.map(word => (" ", "{word}")) } }

pub fn generate(edit rng: random.Rng, word_count: Size) -> Phrase {
  var pieces = List<(Text, Text)>()
  for _ in 0..word_count {
    pieces.push((spaces[rng.below(spaces.size)], vocabulary[rng.below(vocabulary.size)]))
  }

  Phrase { pieces }
}

fn text_of(pieces: [(Text, Text)]) -> Text {
  pieces[0].1 + pieces[1..].map(((space, word)) => space + word).join("")
}

pub fn Phrase.text(self) -> Text { text_of(@pieces) }

pub fn Phrase.cut_before(self, word: Size) -> (Text, Text) {
  (text_of(@pieces[..word]), text_of(@pieces[word..]))
}
