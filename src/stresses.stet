// Says which of a line's vowels are stressed. Spelling alone decides.
import ./spelling { SpelledWord }

// Articles, pronouns and other small words that lean on their neighbors.
const unstressed_words = Set.of(
  """
    el la lo los las al del a ante con contra de desde en entre hacia hasta
    para por sin sobre tras me te se le les nos os mi mis tu tus su sus y e o u
    ni que si pero sino mas pues aunque porque como cuando donde quien tan
    """.words()
    .map(word => word.char_list())
)

// Even these are stressed at the end of a line or a half.
pub fn is_unstressed(word: SpelledWord) -> Bool { unstressed_words.has(word.letters) }

// The stresses that a word has where it stands in a line. Licenses and beats both go by these.
pub type Stresses {
  word: read SpelledWord,
  ends_line: Bool,
  pub readonly stem: SpelledWord?,  // the part before -mente, if that has a stress of its own
}

// `line` is the words of a line, or of a half.
pub fn of(line: [SpelledWord], index: Size) -> Stresses {
  require index < line.size

  word = line[index]
  Stresses { word, ends_line: index == line.size - 1, stem: stressed_stem(word) }
}

pub fn Stresses.has(self, vowel: Size) -> Bool {
  if vowel == @word.stress {
    @ends_line or not is_unstressed(@word)
  } else {
    @stem?.stress == vowel
  }
}

pub fn Stresses.has_last_of_line(self, vowel: Size) -> Bool { @ends_line and vowel == @word.stress }

// Returns the part before -mente as a word of its own. Its vowels are the whole word's first ones.
//
// Unlike `spelling.is_adverb`, it takes any word with that ending. Spelling can't tell clemente
// from vilmente, and in a verb such as cólmente the part's stress is the word's own anyway.
fn stressed_stem(word: SpelledWord) -> SpelledWord? {
  stem = try spelling.read(try spelling.before_mente(word.letters))
  if is_unstressed(stem) { none } else { stem }
}

// For each of a line's vowels, whether it's stressed.
pub fn in_line(line: [SpelledWord]) -> List<Bool> {
  claim result.size == line.sum(word => word.vowels.size)

  var found = List<Bool>()
  for index, word in line {
    stresses = of(line, index)
    for vowel in 0..word.vowels.size { found.push(stresses.has(vowel)) }
  }

  found
}
