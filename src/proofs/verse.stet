// What's known of the marks and the gaps while a line is being read.
part of verse

spec fn is_mark_before(
  found: words.InnerMark?,
  word: WrittenWord,
  spelled: SpelledWord,
  vowel: Int,
) -> Bool {
  require 1 <= vowel < spelled.vowels.size

  (found?.mark is some(:join)) == is_marked(word, spelled, vowel, :join)
    and (found?.mark is some(:split)) == is_marked(word, spelled, vowel, :split)
    and if found is some(inner) { is_just_before(inner.before_letter, spelled, vowel) }
}

// `found` has each of the marks, at the vowel after it, and nothing else.
spec fn has_just(
  found: [words.InnerMark?],
  marks: [words.InnerMark],
  spelled: SpelledWord,
) -> Bool {
  found.size == spelled.vowels.size
    and every vowel, place in found {
      if place is some(inner) {
        marks.has(inner) and is_just_before(inner.before_letter, spelled, vowel)
      }
    }
    and every inner in marks {
      any vowel in 1..found.size { found[vowel] == some(inner) }
    }
}

proof fn one_level_for_each_vowel(spelled: [SpelledWord]) {
  claim spelled.flat_map(word => word.vowels.map(vowel => vowel.sound.openness)).size
    == vowel_count(spelled)

  if spelled.size > 0 { one_level_for_each_vowel(spelled[..spelled.size - 1]) }
}
