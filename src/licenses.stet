// Chooses the license that would reverse ordinary speech at each place where two vowels meet. What
// each license weighs is in meter's table.
import ./meter { License }
import ./spelling { Onset, SpelledWord }
import ./stresses { Stresses }
import ./words { WrittenWord }

// The license between the word at `index` and the word before it, in a line of just these words.
pub fn across(
  written: [WrittenWord],
  spelled: [SpelledWord],
  index: Size,
  onset: Onset,
) -> License {
  require 1 <= index < spelled.size == written.size

  if onset is :glide { return :glide_join }

  right = stresses.of(spelled, index)
  if right.has_last_of_line(0) { return :hiatus_before_last_stress }
  if written[index].space_before.has_punctuation() { return :hiatus_at_punctuation }
  if right.has(0) { return :hiatus_before_stress }

  last_vowel = spelled[index - 1].vowels.size - 1
  if stresses.of(spelled, index - 1).has(last_vowel) { return :hiatus_after_stress }
  :unstressed_hiatus
}

// The license between one of a word's vowels and the one before it.
pub fn inside(word: SpelledWord, stressed: Stresses, vowel: Size) -> License {
  require 1 <= vowel < word.vowels.size

  onset = word.vowels[vowel].onset
  if onset is :glide { return :glide_join }
  if onset is :diphthong { return diaeresis(word, stressed, vowel) }
  synaeresis(word, stressed, vowel)
}

fn diaeresis(word: SpelledWord, stressed: Stresses, vowel: Size) -> License {
  require 1 <= vowel < word.vowels.size

  // Nobody says cu·an·do or gu·ar·da.
  (first, second) = (word.vowels[vowel - 1], word.vowels[vowel])
  letter_before = word.letters.get(first.at - 1)
  if first.sound is :u and letter_before is some('c' | 'g' | 'q') { return :harsh_diaeresis }

  // Poets often write su·a·ve and glo·ri·o·so, but hardly ever ci·e·lo, a·i·re or Di·os. The part
  // before -mente is judged as a word of its own.
  if second.sound is :e or not stressed.has(vowel) { return :harsh_diaeresis }
  has_one_syllable = stressed.stem?.has_one_syllable() else word.has_one_syllable()
  if has_one_syllable { :harsh_diaeresis } else { :usual_diaeresis }
}

fn synaeresis(word: SpelledWord, stressed: Stresses, vowel: Size) -> License {
  require 1 <= vowel < word.vowels.size

  sides = [vowel - 1, vowel]
  side = sides.first_where(at => stressed.has(at)) else return :unstressed_synaeresis
  if word.vowels[side].sound.is_closed() { :harsh_synaeresis } else { :stressed_synaeresis }
}
