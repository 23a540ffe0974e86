// Writes a reading out as ordinary text, with signs at its licenses. Like any reading it can be
// pasted back into a poem, so it also keeps the signs that it would be misread without.
import ./cuts
import ./halves
import ./meter { Choice, Reading }
import ./notation { has_seam_for_each_choice }
import ./verse { Seam, Verse }

// `cut` is the gap between the halves, if the line has them.
pub fn show(verse: Verse, reading: Reading, cut: Size?) -> Text {
  proved require has_seam_for_each_choice(verse, reading)

  spec signs = seam_signs(verse, reading, cut, gaps_to_restore(verse, reading, cut))
  claim notation.is_written_with(result, verse, signs)

  notation.write_with(verse, seam_signs(verse, reading, cut, gaps_to_restore(verse, reading, cut)))
}

type SignKind =
  | before_glide  // a break before a glide that a license makes a full vowel: verte y | hu·ida
  | poets_mark
  | other

// Signs come back in turns, since losing one may be why the gap beside it is misread. Each turn
// puts back these kinds, wherever the line is still misread.
const turns: List<List<SignKind>> = [
  [:before_glide],
  [:before_glide, :poets_mark],
  [:before_glide, :poets_mark, :other],
]

fn kind_of_sign(verse: Verse, reading: Reading, at: Size) -> SignKind {
  require at < verse.seams.size == reading.choices.size

  choice = reading.choices[at]
  is_before_diaeresis = reading.choices.get(at + 1) is some(next)
    and next.license() is some(license)
    and license.is_diaeresis()
  if verse.seams[at].onset is :glide and not choice.is_joined and is_before_diaeresis {
    return :before_glide
  }

  if choice.gap is :marked(_) { :poets_mark } else { :other }
}

// For each gap, whether its sign has to be put back for the line to be read in the same way.
fn gaps_to_restore(verse: Verse, reading: Reading, cut: Size?) -> List<Bool> {
  proved require has_seam_for_each_choice(verse, reading)
  claim result.size == verse.seams.size

  // No sign is put back in a line that can do without them all.
  spec nowhere = List.filled(verse.seams.size, false)
  claim if not misread_gaps(verse, reading, cut, nowhere).has(true) { not result.has(true) }

  var is_restored = List.filled(verse.seams.size, false)
  var misread = misread_gaps(verse, reading, cut, is_restored)
  if not misread.has(true) { return is_restored }

  for turn in turns {
    wanted = List.filled_by(verse.seams.size, at => {
      is_restored[at] or misread[at] and turn.has(kind_of_sign(verse, reading, at))
    })

    if wanted == is_restored { continue }
    is_restored = wanted
    misread = misread_gaps(verse, reading, cut, is_restored)
    if not misread.has(true) { return is_restored }
  }

  // In a long run of vowels, each sign may only move the trouble to the next gap, and to follow it
  // there would take time in the square of the line's length.
  verse.seams.map(seam => seam.onset is not :consonant)
}

fn seam_signs(verse: Verse, reading: Reading, cut: Size?, is_restored: [Bool]) -> List<Text> {
  proved require has_seam_for_each_choice(verse, reading) and is_restored.size == verse.seams.size
  claim result.size == verse.seams.size

  // Each license keeps its sign, and so does the cut. Other dots go, and words whose vowels meet
  // are spaced as they were written. Nothing else changes.
  spec full = notation.seam_signs(verse, reading, cut)
  claim every at, seam in verse.seams {
    if meter.force_of(reading.choices[at]) > 0 or cut == some(at) or is_restored[at] {
      result[at] == full[at]
    } else if full[at] == "·" and seam.letter > 0 {
      result[at] == ""
    } else if seam.letter == 0 and seam.onset is not :consonant {
      result[at] == verse.written.words[seam.word].space_before.text
    } else {
      result[at] == full[at]
    }
  }

  var signs = notation.seam_signs(verse, reading, cut)
  for at, seam in verse.seams {
    if cut == some(at) or is_restored[at] or not is_routine(seam, reading.choices[at]) { continue }
    signs[at] = if seam.is_between_words() {
      verse.written.words[seam.word].space_before.text
    } else {
      ""
    }
  }

  signs
}

// Is it a break between syllables, or a meeting of two words' vowels, that takes no license?
fn is_routine(seam: Seam, choice: Choice) -> Bool {
  if choice.license() is not none { return false }
  if seam.is_between_words() { seam.onset is not :consonant } else { not choice.is_joined }
}

// For each gap, whether the brief text would be said otherwise there, with those signs put back.
fn misread_gaps(verse: Verse, reading: Reading, cut: Size?, is_restored: [Bool]) -> List<Bool> {
  proved require has_seam_for_each_choice(verse, reading) and is_restored.size == verse.seams.size
  claim result.size == reading.choices.size

  text = notation.write_with(verse, seam_signs(verse, reading, cut, is_restored))
  said = without_licenses(text, cut is not none) catch _ { panic("a reading can be counted") }
  if said.choices.size != reading.choices.size { panic("a reading has its line's vowels") }
  List.filled_by(
    said.choices.size,
    at => said.choices[at].is_joined != reading.choices[at].is_joined,
  )
}

fn without_licenses(text: Str, has_halves: Bool) -> Reading {
  pasted = Verse.read(text)
  if not has_halves { return pasted.walled.natural_reading() }
  [cut] = cuts.permitted(pasted) else panic("a reading's || fixes its cut")
  first = halves.first_half(pasted.open, cut).walled().natural_reading()
  second = halves.second_half(pasted.open, cut).walled().natural_reading()
  halves.Division { cut, first, second }.reading()
}
