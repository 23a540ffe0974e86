// Chooses the license that would reverse ordinary speech at each place where two vowels meet. What
// each license weighs is in meter's table.
import ./meter { License }
import ./onsets
import ./spelling { SpelledWord }
import ./stresses
import ./words { WrittenWord }

// The license between the word at `index` and the word before it, in a line of just these words.
pub fn across(written: [WrittenWord], spelled: [SpelledWord], index: Size) -> License {
  require 1 <= index < spelled.size == written.size

  if onsets.across(written, spelled, index) is :glide { return :glide_join }

  (left, right) = (spelled[index - 1], spelled[index])
  if index == spelled.size - 1 and right.stress == 0 { return :hiatus_before_last_stress }
  if written[index].space_before.has_punctuation() { return :hiatus_at_punctuation }
  if stresses.is_stressed(right, 0) { return :hiatus_before_stress }
  if stresses.is_stressed(left, left.vowels.size - 1) { return :hiatus_after_stress }
  :unstressed_hiatus
}

// The license between one of a word's vowels and the one before it. `stem` is its stressed stem.
pub fn inside(word: SpelledWord, stem: SpelledWord?, vowel: Size) -> License {
  require 1 <= vowel < word.vowels.size

  // A place before -mente weighs what it would in that part alone.
  if stem is some(part) and vowel < part.vowels.size { return inside(part, none, vowel) }

  onset = word.vowels[vowel].onset
  if onset is :glide { return :glide_join }
  if onset is :diphthong { diaeresis(word, vowel) } else { synaeresis(word, vowel) }
}

fn diaeresis(word: SpelledWord, vowel: Size) -> License {
  require 1 <= vowel < word.vowels.size

  // Nobody says cu·an·do or gu·ar·da.
  (first, second) = (word.vowels[vowel - 1], word.vowels[vowel])
  letter_before = word.letters.get(first.at - 1)
  if first.sound is :u and letter_before is some('c' | 'g' | 'q') { return :harsh_diaeresis }

  // Poets often write su·a·ve and glo·ri·o·so, but hardly ever ci·e·lo, a·i·re or Di·os.
  is_usual = word.stress == vowel and second.sound is not :e and not word.has_one_syllable()
  if is_usual { :usual_diaeresis } else { :harsh_diaeresis }
}

fn synaeresis(word: SpelledWord, vowel: Size) -> License {
  require 1 <= vowel < word.vowels.size

  if word.stress != vowel and word.stress != vowel - 1 { return :unstressed_synaeresis }
  if word.vowels[word.stress].sound.is_closed() { :harsh_synaeresis } else { :stressed_synaeresis }
}
