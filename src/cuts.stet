// Finds the places where a line may be cut into halves.
import ./halves { Cut }
import ./licenses
import ./onsets
import ./stresses
import ./verse { Verse, vowel_count }
import ./words { Problem, WrittenWord, Words }

// The line has more than one ||, or has one at its edge.
pub spec fn has_misplaced_cut(written: Words) -> Bool {
  written.ending.cuts > 0
    or written.words.first()?.space_before.cuts is some(count) and count > 0
    or written.words.sum(word => word.space_before.cuts) > 1
}

// Returns the word after the poet's ||, if there is one.
fn word_after_cut(written: Words) -> Size? {
  claim if has_misplaced_cut(written) { fails :misplaced_cut } else { succeeds }
  claim if succeeds {
    (result is none or result is some(found) and found < written.words.size)
      and every index, word in written.words {
        (word.space_before.cuts > 0) == (result == some(index))
      }
  }

  if written.ending.cuts > 0 { fail Problem.misplaced_cut }

  var found: Size? = none
  for index, word in written.words {
    invariant written.words[..index].sum(done => done.space_before.cuts) == Int(found is not none)

    if word.space_before.cuts == 0 { continue }
    if index == 0 or word.space_before.cuts > 1 or found is not none { fail Problem.misplaced_cut }
    found = index
  }

  found
}

// A line is cut at the poet's ||, or else between any two words that the poet hasn't joined.
spec fn may_cut_before(index: Int, written: [WrittenWord]) -> Bool {
  1 <= index < written.size
    and written[index].space_before.mark is not some(:join)
    and (written[index].space_before.cuts > 0 or written.all(word => word.space_before.cuts == 0))
}

// The cut is just before its word, and the word before that ends the first half.
spec fn is_in_place(cut: Cut, verse: Verse) -> Bool {
  require 1 <= cut.word < verse.spelled.size

  last_word = verse.spelled[cut.word - 1]
  cut.at == vowel_count(verse.spelled[..cut.word]) - 1
    and cut.stress == vowel_count(verse.spelled[..cut.word - 1]) + last_word.stress
    and cut.is_weak
      == (stresses.is_unstressed(last_word)
        and verse.written.words[cut.word].space_before.cuts == 0)
}

pub fn permitted(verse: Verse) -> List<Cut> {
  proved require verse.is_consistent()
  claim if has_misplaced_cut(verse.written) { fails :misplaced_cut } else { succeeds }
  claim if succeeds {
    halves.are_cuts_of(result, verse.open) and every cut in result {
      may_cut_before(cut.word, verse.written.words) and is_in_place(cut, verse)
    }
  }

  claim if succeeds {
    every index in 1..verse.spelled.size {
      if may_cut_before(index, verse.written.words) { result.any(cut => cut.word == index) }
    }
  }

  // No cut parts what the poet has joined.
  claim if succeeds {
    every cut in result { verse.walled.gaps[cut.at] is not :marked(:join) }
  }

  fixed = word_after_cut(verse.written)
  var cuts = List<Cut>(), vowels = verse.spelled[0].vowels.size
  for index in 1..verse.spelled.size {
    invariant vowels == vowel_count(verse.spelled[..index])
    invariant halves.are_cuts_of(cuts, verse.open) and every cut in cuts {
      cut.at < vowels - 1
        and may_cut_before(cut.word, verse.written.words)
        and is_in_place(cut, verse)
    }

    invariant every done in 1..index {
      if may_cut_before(done, verse.written.words) { cuts.any(cut => cut.word == done) }
    }

    is_joined = verse.written.words[index].space_before.mark is some(:join)
    if not is_joined and (fixed is none or fixed == some(index)) {
      cuts.push(cut_before(verse, index, vowels - 1))
    }

    vowels += verse.spelled[index].vowels.size
  }

  cuts
}

// `at` is the gap before the word at `index`.
fn cut_before(verse: Verse, index: Size, at: Size) -> Cut {
  proved require verse.is_consistent() and 1 <= index < verse.spelled.size
  proved require at == vowel_count(verse.spelled[..index]) - 1
  claim result.word == index and is_in_place(result, verse) and halves.is_cut_of(result, verse.open)

  last_word = verse.spelled[index - 1]
  first_vowel = at + 1 - last_word.vowels.size
  var ending = copy verse.open.gaps[max(first_vowel - 1, 0)..at]
  if first_vowel > 0 and ending[0] is :free(_) {
    // The last word's license is the one that it would have if the line ended here.
    (written, spelled) = (verse.written.words[..index], verse.spelled[..index])
    onset = onsets.across(written, spelled, index - 1)
    ending[0] = :free(licenses.across(written, spelled, index - 1, onset))
  }

  is_weak = stresses.is_unstressed(last_word) and verse.written.words[index].space_before.cuts == 0
  Cut { word: index, at, is_weak, stress: first_vowel + last_word.stress, ending }
}
