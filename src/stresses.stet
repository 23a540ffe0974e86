// Says which of a line's vowels are stressed. Spelling alone decides.
import ./spelling { Word }

// Articles, pronouns and other small words that lean on their neighbors.
const unstressed_words = Set.of(
  """
    el la lo los las al del a ante con contra de desde en entre hacia hasta
    para por sin sobre tras me te se le les nos os mi mis tu tus su sus y e o u
    ni que si pero sino mas pues aunque porque como cuando donde quien tan
    """.words()
    .map(word => word.char_list())
)

// Even these are stressed at the end of a line or a half.
pub fn is_unstressed(word: Word) -> Bool { unstressed_words.has(word.letters) }

// If the word ends in -mente, returns the letter that the part before would be stressed on alone.
fn stress_before_mente(word: Word) -> Size? {
  stem = try spelling.read(try word.letters.strip_suffix(['m', 'e', 'n', 't', 'e']))
  if is_unstressed(stem) { none } else { stem.vowels[stem.stress].at }
}

fn in_word(word: Word, is_last: Bool) -> List<Bool> {
  has_stress = is_last or not is_unstressed(word)
  second = stress_before_mente(word)
  List.filled_by(word.vowels.size, vowel => {
    has_stress and vowel == word.stress or second == some(word.vowels[vowel].at)
  })
}

// For each of a line's vowels, whether it's stressed.
pub fn in_line(words: [Word]) -> List<Bool> {
  claim result.size == words.sum(word => word.vowels.size)

  var is_stressed = List<Bool>()
  for index, word in words { is_stressed.append(in_word(word, index == words.size - 1)) }
  is_stressed
}
