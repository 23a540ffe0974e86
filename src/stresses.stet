// Says which of a line's words are stressed. Spelling alone decides.
import ./spelling { Word }

// Articles, pronouns and other small words that lean on their neighbors.
const unstressed_words = Set.of(
  """
    el la lo los las al del a ante con contra de desde en entre hacia hasta
    para por sin sobre tras me te se le les nos os mi mis tu tus su sus y e o u
    ni que si pero sino mas pues aunque porque como cuando donde quien tan
    """.words()
    .map(word => word.char_list())
)

// Even these are stressed at the end of a line or a half.
pub fn is_unstressed(word: Word) -> Bool { unstressed_words.has(word.letters) }
