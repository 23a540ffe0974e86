// Finds the two vowels that each of the poet's marks stands between.
import ./meter { Mark }
import ./spelling { SpelledWord }
import ./words { InnerMark, Problem, WrittenWord }

// Returns the mark, if any, between each vowel of a word and the vowel before it. A diaeresis
// separates its vowel from those on both sides.
pub fn inside(word: WrittenWord, spelled: SpelledWord) -> List<InnerMark?> {
  claim if succeeds {
    result.size == spelled.vowels.size and has_place_for_each_mark(word, spelled)
  }

  claim if succeeds {
    every vowel in 1..result.size { is_mark_before(result[vowel], word, spelled, vowel) }
  }

  claim if succeeds { keeps_silent_us(word, spelled) }
  claim if word.marks.is_empty() { succeeds }

  var found: List<InnerMark?> = List.filled(spelled.vowels.size, none)
  for index, inner in word.marks {
    invariant has_just(found, word.marks[..index], spelled)

    vowel = spelled.vowels.partition_point(each => each.at < inner.before_letter)
    if vowel == 0 or vowel == spelled.vowels.size {
      fail match inner.mark {
        :join => Problem.nothing_to_join(word.text)
        :split => Problem.nothing_to_separate(word.text)
      }
    }

    if inner.mark is :split and spelled.is_beside_silent_u(inner.before_letter) {
      fail Problem.nothing_to_separate(word.text)
    }

    if found[vowel] is not none { fail Problem.two_marks(word.text) }
    found[vowel] = inner
  }

  for vowel in 1..spelled.vowels.size {
    invariant every done in 1..vowel { is_mark_before(found[done], word, spelled, done) }

    if not spelled.has_diaeresis(vowel - 1) and not spelled.has_diaeresis(vowel) { continue }
    if found[vowel]?.mark is some(:join) { fail Problem.two_marks(word.text) }
    if found[vowel] is none {
      found[vowel] = InnerMark { before_letter: spelled.syllable_start(vowel), mark: :split }
    }
  }

  found
}

// Returns the mark, if any, between the word at `index` and the word before it. A diaeresis that
// has nothing to part inside its word is a break there: mï alma.
pub fn across(written: [WrittenWord], spelled: [SpelledWord], index: Size) -> Mark? {
  require 1 <= index < spelled.size == written.size

  left = spelled[index - 1]
  if left.has_lone_diaeresis(left.vowels.size - 1) or spelled[index].has_lone_diaeresis(0) {
    return :split
  }

  written[index].space_before.mark
}

pub spec fn is_just_before(letter: Int, spelled: SpelledWord, vowel: Int) -> Bool {
  1 <= vowel < spelled.vowels.size
    and spelled.vowels[vowel - 1].at < letter <= spelled.vowels[vowel].at
}

// Did the poet put this mark between the word at `index` and the word before it? A diaeresis that
// has nothing to part inside its word is a break there.
pub spec fn is_marked_across(
  written: [WrittenWord],
  spelled: [SpelledWord],
  index: Int,
  mark: Mark,
) -> Bool {
  require 1 <= index < spelled.size == written.size

  left = spelled[index - 1]
  has_diaeresis =
    left.has_lone_diaeresis(left.vowels.size - 1) or spelled[index].has_lone_diaeresis(0)
  written[index].space_before.mark == some(mark) or mark is :split and has_diaeresis
}

// Did the poet put this mark between the word's vowel and the one before it?
pub spec fn is_marked(word: WrittenWord, spelled: SpelledWord, vowel: Int, mark: Mark) -> Bool {
  require 1 <= vowel < spelled.vowels.size

  if mark is :split and (spelled.has_diaeresis(vowel - 1) or spelled.has_diaeresis(vowel)) {
    return true
  }

  any inner in word.marks {
    inner.mark == mark and is_just_before(inner.before_letter, spelled, vowel)
  }
}

pub spec fn has_place_for_each_mark(word: WrittenWord, spelled: SpelledWord) -> Bool {
  every inner in word.marks {
    any vowel in 1..spelled.vowels.size { is_just_before(inner.before_letter, spelled, vowel) }
  }
}

// No break takes a silent u from its g or q, or from the letter that makes it silent.
pub spec fn keeps_silent_us(word: WrittenWord, spelled: SpelledWord) -> Bool {
  every inner in word.marks {
    inner.mark is :join or every at in 0..spelled.letters.size {
      if spelling.is_silent_u(spelled.letters, at) {
        inner.before_letter != at and inner.before_letter != at + 1
      }
    }
  }
}

pub spec fn is_mark_before(
  found: InnerMark?,
  word: WrittenWord,
  spelled: SpelledWord,
  vowel: Int,
) -> Bool {
  require 1 <= vowel < spelled.vowels.size

  (found?.mark is some(:join)) == is_marked(word, spelled, vowel, :join)
    and (found?.mark is some(:split)) == is_marked(word, spelled, vowel, :split)
    and if found is some(inner) { is_just_before(inner.before_letter, spelled, vowel) }
}

// `found` has each of the marks, at the vowel after it, and nothing else.
spec fn has_just(found: [InnerMark?], marks: [InnerMark], spelled: SpelledWord) -> Bool {
  found.size == spelled.vowels.size
    and every vowel, place in found {
      if place is some(inner) {
        marks.has(inner) and is_just_before(inner.before_letter, spelled, vowel)
      }
    }
    and every inner in marks {
      any vowel in 1..found.size { found[vowel] == some(inner) }
    }
}
