// Finds the places where a line may be cut into halves.
import ./halves { Cut }
import ./stresses
import ./verse { Verse, vowel_count }
import ./words { Problem, WrittenWord, Words }

// The line has more than one ||, or has one at its edge.
pub spec fn has_misplaced_cut(written: Words) -> Bool {
  written.ending.cuts > 0
    or written.words.first()?.space_before.cuts is some(count) and count > 0
    or written.words.sum(word => word.space_before.cuts) > 1
}

// Returns the word after the poet's ||, if there is one.
fn word_after_cut(written: Words) -> Size? {
  claim if has_misplaced_cut(written) { fails :misplaced_cut } else { succeeds }
  claim if succeeds {
    (result is none or result is some(found) and found < written.words.size)
      and every index, word in written.words {
        (word.space_before.cuts > 0) == (result == some(index))
      }
  }

  if written.ending.cuts > 0 { fail Problem.misplaced_cut }

  var found: Size? = none
  for index, word in written.words {
    invariant written.words[..index].sum(done => done.space_before.cuts) == Int(found is not none)

    if word.space_before.cuts == 0 { continue }
    if index == 0 or word.space_before.cuts > 1 or found is not none { fail Problem.misplaced_cut }
    found = index
  }

  found
}

// A line is cut at the poet's ||, or else between any two words that the poet hasn't joined.
spec fn may_cut_before(index: Int, written: [WrittenWord]) -> Bool {
  1 <= index < written.size
    and written[index].space_before.mark is not some(:join)
    and (written[index].space_before.cuts > 0 or written.all(word => word.space_before.cuts == 0))
}

// The cut is just before its word, and the word before that ends the first half.
spec fn is_in_place(cut: Cut, line: Verse) -> Bool {
  require 1 <= cut.word < line.spelled.size

  last_word = line.spelled[cut.word - 1]
  cut.at == vowel_count(line.spelled[..cut.word]) - 1
    and cut.stress == vowel_count(line.spelled[..cut.word - 1]) + last_word.stress
    and cut.is_weak
      == (stresses.is_unstressed(last_word) and line.written.words[cut.word].space_before.cuts == 0)
}

pub fn permitted(line: Verse) -> List<Cut> {
  proved require line.is_consistent()
  claim if has_misplaced_cut(line.written) { fails :misplaced_cut } else { succeeds }
  claim if succeeds {
    halves.are_cuts_of(result, line.open) and every cut in result {
      may_cut_before(cut.word, line.written.words) and is_in_place(cut, line)
    }
  }

  claim if succeeds {
    every index in 1..line.spelled.size {
      if may_cut_before(index, line.written.words) { result.any(cut => cut.word == index) }
    }
  }

  // No cut parts what the poet has joined.
  claim if succeeds {
    every cut in result { line.walled.gaps[cut.at] is not :marked(:join) }
  }

  fixed = word_after_cut(line.written)
  var cuts = List<Cut>(), vowels = line.spelled[0].vowels.size
  for index in 1..line.spelled.size {
    invariant vowels == vowel_count(line.spelled[..index])
    invariant halves.are_cuts_of(cuts, line.open) and every cut in cuts {
      cut.at < vowels - 1
        and may_cut_before(cut.word, line.written.words)
        and is_in_place(cut, line)
    }

    invariant every done in 1..index {
      if may_cut_before(done, line.written.words) { cuts.any(cut => cut.word == done) }
    }

    is_joined = line.written.words[index].space_before.mark is some(:join)
    if not is_joined and (fixed is none or fixed == some(index)) {
      cuts.push(cut_before(line, index, vowels - 1))
    }

    vowels += line.spelled[index].vowels.size
  }

  cuts
}

// `at` is the gap before the word at `index`.
fn cut_before(line: Verse, index: Size, at: Size) -> Cut {
  proved require line.is_consistent() and 1 <= index < line.spelled.size
  proved require at == vowel_count(line.spelled[..index]) - 1
  claim result.word == index and is_in_place(result, line) and halves.is_cut_of(result, line.open)

  last_word = line.spelled[index - 1]
  first_vowel = at + 1 - last_word.vowels.size
  var ending = copy line.open.gaps[max(first_vowel - 1, 0)..at]
  if first_vowel > 0 and ending[0] is :free(_) {
    ending[0] = :free(line.license_if_last(index - 1))
  }

  is_weak = stresses.is_unstressed(last_word) and line.written.words[index].space_before.cuts == 0
  Cut { word: index, at, is_weak, stress: first_vowel + last_word.stress, ending }
}
