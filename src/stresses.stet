// Says which of a line's vowels are stressed. Spelling alone decides.
import ./spelling { SpelledWord }

// Articles, pronouns and other small words that lean on their neighbors.
const unstressed_words = Set.of(
  """
    el la lo los las al del a ante con contra de desde en entre hacia hasta
    para por sin sobre tras me te se le les nos os mi mis tu tus su sus y e o u
    ni que si pero sino mas pues aunque porque como cuando donde quien tan
    """.words()
    .map(word => word.char_list())
)

// Even these are stressed at the end of a line or a half.
pub fn is_unstressed(word: SpelledWord) -> Bool { unstressed_words.has(word.letters) }

// Returns the part before -mente as a word of its own, if it has a stress. Its vowels are the whole
// word's first ones.
pub fn stressed_stem(word: SpelledWord) -> SpelledWord? {
  stem = try spelling.read(try word.letters.strip_suffix(['m', 'e', 'n', 't', 'e']))
  if is_unstressed(stem) { none } else { stem }
}

// Is the vowel stressed, if its word isn't the line's last?
pub fn is_stressed(word: SpelledWord, vowel: Size) -> Bool {
  if vowel == word.stress { not is_unstressed(word) } else { stressed_stem(word)?.stress == vowel }
}

// The same for all the word's vowels, with the stem read only once.
fn in_word(word: SpelledWord, is_last: Bool) -> List<Bool> {
  has_stress = is_last or not is_unstressed(word)
  second = stressed_stem(word)?.stress
  List.filled_by(word.vowels.size, vowel => {
    has_stress and vowel == word.stress or second == some(vowel)
  })
}

// For each of a line's vowels, whether it's stressed.
pub fn in_line(words: [SpelledWord]) -> List<Bool> {
  claim result.size == words.sum(word => word.vowels.size)

  var found = List<Bool>()
  for index, word in words { found.append(in_word(word, index == words.size - 1)) }
  found
}
