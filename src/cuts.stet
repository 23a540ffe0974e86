// Finds the places where a line may be cut into halves.
import ./halves { Cut }
import ./stresses
import ./verse { Verse }
import ./words { Problem, Words }

// Returns the word after the poet's ||, if there is one.
fn word_after_cut(written: Words) -> Size? {
  if written.ending.cuts > 0 { fail Problem.misplaced_cut }

  var found: Size? = none
  for index, word in written.words {
    if word.space_before.cuts == 0 { continue }
    if index == 0 or word.space_before.cuts > 1 or found is not none { fail Problem.misplaced_cut }
    found = index
  }

  found
}

// A line is cut at the poet's ||, or else between any two words that the poet hasn't joined.
pub fn permitted(verse: Verse) -> List<Cut> {
  fixed = word_after_cut(verse.written)
  var cuts = List<Cut>()
  for at, seam in verse.seams {
    if not seam.is_between_words() or verse.open.line.gaps[at] is :marked(:join) { continue }
    if fixed is none or fixed == some(seam.word) { cuts.push(cut_at(verse, at)) }
  }

  cuts
}

fn cut_at(verse: Verse, at: Size) -> Cut {
  index = verse.seams[at].word - 1
  last_word = verse.spelled[index]
  first_vowel = at + 1 - last_word.vowels.size
  var ending = copy verse.open.line.gaps[max(first_vowel - 1, 0)..at]
  if first_vowel > 0 and ending[0] is :free(_) {
    is_parted = ending.get(1) is some(:marked(:split))
    ending[0] = :free(verse.license_if_last(index, is_parted))
  }

  is_weak =
    stresses.is_unstressed(last_word) and verse.written.words[index + 1].space_before.cuts == 0
  Cut { at, is_weak, stress: first_vowel + last_word.stress, ending }
}
