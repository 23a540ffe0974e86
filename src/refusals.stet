// Spells out a line's words, or refuses the line if they can't be counted as they stand.
import unicode
import ./shorthand
import ./spelling { SpelledWord }
import ./words { Problem, Words, WrittenWord }

// It refuses a line that has no words, has a join at either end, or has a word that isn't said as
// it's spelled.
pub fn spell(written: Words) -> List<SpelledWord> {
  claim if succeeds { result.size > 0 and are_spellings_of(result, written.words) }
  claim if succeeds {
    not has_join_at_an_end(written) and are_said_as_spelled(written.words)
  }

  claim if is_ordinary(written) { succeeds }
  claim if has_word_to_write_out(written) {
    fails problem and names_first_to_write_out(problem, written.words)
  }

  first = written.words.first() else fail Problem.no_words
  if first.space_before.mark is some(:join) { fail Problem.nothing_to_join(first.text) }
  if written.ending.mark is some(:join) {
    fail Problem.nothing_to_join(written.words[written.words.size - 1].text)
  }

  has_small_letter = shorthand.has_small_letter(written.words)
  var spelled = List<SpelledWord>()
  for index, word in written.words {
    invariant every done in 0..index { is_said_as_spelled(written.words[done], written.words) }

    spelled_word = spelling.read(word.letters) else fail Problem.no_vowel(word.text)
    if shorthand.is_numeral(word.letters, has_small_letter) { fail Problem.numeral(word.text) }
    if shorthand.is_abbreviation(spelled_word.letters) { fail Problem.abbreviation(word.text) }
    spelled.push(spelled_word)
  }

  spelled
}

pub spec fn are_spellings_of(spelled: [SpelledWord], written: [WrittenWord]) -> Bool {
  spelled.size == written.size and every index, word in written {
    spelled[index].letters == word.letters.map(c => unicode.lower_char(c))
  }
}

pub spec fn has_join_at_an_end(written: Words) -> Bool {
  written.words.first()?.space_before.mark is some(:join) or written.ending.mark is some(:join)
}

spec fn is_said_as_spelled(word: WrittenWord, line: [WrittenWord]) -> Bool {
  small = word.letters.map(c => unicode.lower_char(c))
  not spelling.has_no_vowel(small)
    and not shorthand.stands_for_number(word.letters, line)
    and not shorthand.stands_for_longer_word(small)
}

pub spec fn are_said_as_spelled(line: [WrittenWord]) -> Bool {
  every word in line { is_said_as_spelled(word, line) }
}

// A join at an end of the line is reported first.
pub spec fn has_word_to_write_out(written: Words) -> Bool {
  not are_said_as_spelled(written.words) and not has_join_at_an_end(written)
}

// The problem quotes the word as it's written, and says what kind it is.
spec fn names_word(problem: Problem, word: WrittenWord, line: [WrittenWord]) -> Bool {
  small = word.letters.map(c => unicode.lower_char(c))
  if spelling.has_no_vowel(small) { return problem == :no_vowel(word.text) }
  shorthand.stands_for_number(word.letters, line) and problem == :numeral(word.text)
    or shorthand.stands_for_longer_word(small) and problem == :abbreviation(word.text)
}

pub spec fn names_first_to_write_out(problem: Problem, line: [WrittenWord]) -> Bool {
  any index, word in line {
    names_word(problem, word, line)
      and every before in 0..index { is_said_as_spelled(line[before], line) }
  }
}

// There are words, each is said as it's spelled, and the only marks are pauses and diaereses.
pub spec fn is_ordinary(written: Words) -> Bool {
  written.words.size > 0
    and written.ending.mark is not some(:join)
    and are_said_as_spelled(written.words)
    and every word in written.words { has_no_join_or_inner_mark(word) }
}

pub spec fn has_no_join_or_inner_mark(word: WrittenWord) -> Bool {
  word.space_before.mark is not some(:join) and word.marks.is_empty()
}
