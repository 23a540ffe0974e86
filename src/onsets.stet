// Decides how a word begins after the word before it: with a consonant, a glide or a full vowel.
// Spelling says that of a word alone, but its neighbors and the poet's marks can change it.
import ./marks
import ./spelling { Onset, SpelledWord }
import ./words { WrittenWord }

// How the word at `index` begins after the word before it.
pub fn across(written: [WrittenWord], spelled: [SpelledWord], index: Size) -> Onset {
  require 1 <= index < spelled.size == written.size

  left = spelled[index - 1]
  onset = first_onset(written[index], spelled[index])
  if not left.ends_in_vowel() or onset is :consonant { return :consonant }
  if onset is :glide { return :glide }

  // A y between two vowels is said as a consonant: "muy alto", "tú y él".
  if left.letters.last() is some('y') and left.vowels.last()?.onset is some(:diphthong) {
    return :glide
  }

  leans_on_next = spelled[index].letters == ['y']
    and spelled.get(index + 1) is some(next)
    and first_onset(written[index + 1], next) is :hiatus
    and marks.across(written, spelled, index + 1) is not some(:split)
  if leans_on_next { :glide } else { :hiatus }
}

// How a word begins, with its marks. A glide that the poet separates from the next vowel is a full
// vowel again: hüir, hu·ir.
fn first_onset(word: WrittenWord, spelled: SpelledWord) -> Onset {
  claim (result is :consonant) == (spelled.vowels[0].onset is :consonant)

  onset = spelled.vowels[0].onset
  if onset is not :glide { return onset }
  is_parted = spelled.has_diaeresis(0)
    or spelled.has_diaeresis(1)
    or word.marks.any(inner => inner.mark is :split and inner.before_letter == spelled.vowels[1].at)
  if is_parted { :hiatus } else { :glide }
}
