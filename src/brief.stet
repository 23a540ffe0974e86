// Writes a reading out as ordinary text, with signs at its licenses.
import ./meter { Choice, Reading }
import ./notation { has_seam_for_each_choice }
import ./verse { Seam, Verse }

// `cut` is the gap between the halves, if the line has them.
pub fn show(line: Verse, reading: Reading, cut: Size?) -> Text {
  proved require has_seam_for_each_choice(line, reading)

  var signs = notation.seam_signs(line, reading, cut)
  for at, seam in line.seams {
    if cut == some(at) or not is_routine(seam, reading.choices[at]) { continue }
    signs[at] = if seam.is_between_words() {
      line.written.words[seam.word].space_before.text
    } else {
      ""
    }
  }

  notation.write_with(line, signs)
}

// Is it a break between syllables, or a meeting of two words' vowels, that takes no license?
fn is_routine(seam: Seam, choice: Choice) -> Bool {
  if choice.license() is not none { return false }
  if seam.is_between_words() { seam.onset is not :consonant } else { not choice.is_joined }
}
