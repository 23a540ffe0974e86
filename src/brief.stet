// Writes a reading out as ordinary text, with signs at its licenses. Like any reading it can be
// pasted back into a poem, so it also keeps the signs that it would be misread without.
import ./cuts
import ./halves
import ./meter { Choice, Reading }
import ./notation { has_seam_for_each_choice }
import ./verse { Seam, Verse }

// `cut` is the gap between the halves, if the line has them.
pub fn show(line: Verse, reading: Reading, cut: Size?) -> Text {
  proved require has_seam_for_each_choice(line, reading)

  spec signs = seam_signs(line, reading, cut, gaps_to_restore(line, reading, cut))
  claim notation.is_written_with(result, line, signs)

  notation.write_with(line, seam_signs(line, reading, cut, gaps_to_restore(line, reading, cut)))
}

// For each gap, whether its sign has to be put back for the line to be read in the same way.
fn gaps_to_restore(line: Verse, reading: Reading, cut: Size?) -> List<Bool> {
  proved require has_seam_for_each_choice(line, reading)
  claim result.size == line.seams.size

  // No sign is put back in a line that can do without them all.
  spec nowhere = List.filled(line.seams.size, false)
  spec briefest = notation.write_with(line, seam_signs(line, reading, cut, nowhere))
  claim if not misread_gaps(briefest, reading, cut).has(true) { not result.has(true) }

  // The poet's marks come back first, since losing one may be why the gap beside it is misread.
  var is_restored = List.filled(line.seams.size, false)
  for round in 0..3 {
    invariant if round == 0 {
      is_restored == nowhere
    } else {
      misread_gaps(briefest, reading, cut).has(true)
    }

    text = notation.write_with(line, seam_signs(line, reading, cut, is_restored))
    misread = misread_gaps(text, reading, cut)
    if not misread.has(true) { return is_restored }
    for at, choice in reading.choices {
      if misread[at] and (choice.gap is :marked(_) or round > 0) { is_restored[at] = true }
    }
  }

  // In a long run of vowels, each sign may only move the trouble to the next gap, and to follow it
  // there would take time in the square of the line's length.
  line.seams.map(seam => seam.onset is not :consonant)
}

fn seam_signs(line: Verse, reading: Reading, cut: Size?, is_restored: [Bool]) -> List<Text> {
  proved require has_seam_for_each_choice(line, reading) and is_restored.size == line.seams.size
  claim result.size == line.seams.size

  // Each license keeps its sign, and so does the cut. Other dots go, and words whose vowels meet
  // are spaced as they were written. Nothing else changes.
  spec full = notation.seam_signs(line, reading, cut)
  claim every at, seam in line.seams {
    if meter.force_of(reading.choices[at]) > 0 or cut == some(at) or is_restored[at] {
      result[at] == full[at]
    } else if full[at] == "·" and seam.letter > 0 {
      result[at] == ""
    } else if seam.letter == 0 and seam.onset is not :consonant {
      result[at] == line.written.words[seam.word].space_before.text
    } else {
      result[at] == full[at]
    }
  }

  var signs = notation.seam_signs(line, reading, cut)
  for at, seam in line.seams {
    if cut == some(at) or is_restored[at] or not is_routine(seam, reading.choices[at]) { continue }
    signs[at] = if seam.is_between_words() {
      line.written.words[seam.word].space_before.text
    } else {
      ""
    }
  }

  signs
}

// Is it a break between syllables, or a meeting of two words' vowels, that takes no license?
fn is_routine(seam: Seam, choice: Choice) -> Bool {
  if choice.license() is not none { return false }
  if seam.is_between_words() { seam.onset is not :consonant } else { not choice.is_joined }
}

// For each of the reading's gaps, whether the text would be said otherwise there.
fn misread_gaps(text: Str, reading: Reading, cut: Size?) -> List<Bool> {
  claim result.size == reading.choices.size

  said = without_licenses(text, cut is not none) catch _ { panic("a reading can be counted") }
  if said.choices.size != reading.choices.size { panic("a reading has its line's vowels") }
  List.filled_by(
    said.choices.size,
    at => said.choices[at].is_joined != reading.choices[at].is_joined,
  )
}

fn without_licenses(text: Str, has_halves: Bool) -> Reading {
  pasted = verse.read(text)
  if not has_halves { return pasted.line.natural_reading() }
  [cut] = cuts.permitted(pasted) else panic("a reading's || fixes its cut")
  first = halves.first_half(pasted.open, cut).walled().natural_reading()
  second = halves.second_half(pasted.open, cut).walled().natural_reading()
  halves.Division { cut, first, second }.reading()
}
