// Finds the places where a line may be cut into halves.
import ./halves { Cut }
import ./stresses
import ./verse { Verse }

// A line may be cut between any two words that the poet hasn't joined.
pub fn permitted(verse: Verse) -> List<Cut> {
  var cuts = List<Cut>()
  for at, seam in verse.seams {
    if seam.is_between_words() and verse.open.line.gaps[at] is not :marked(:join) {
      cuts.push(cut_at(verse, at))
    }
  }

  cuts
}

fn cut_at(verse: Verse, at: Size) -> Cut {
  index = verse.seams[at].word - 1
  last_word = verse.spelled[index]
  first_vowel = at + 1 - last_word.vowels.size
  var ending = copy verse.open.line.gaps[max(first_vowel - 1, 0)..at]
  if first_vowel > 0 and ending[0] is :free(_) {
    is_parted = ending.get(1) is some(:marked(:split))
    ending[0] = :free(verse.license_if_last(index, is_parted))
  }

  is_weak = stresses.is_unstressed(last_word)
  Cut { at, is_weak, stress: first_vowel + last_word.stress, ending }
}
