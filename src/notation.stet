// Writes a reading out in the poets' own marks, so that it can be pasted back into a poem.
import ./meter { Choice, Reading }
import ./verse { Seam, Verse, are_in_order, comes_before }
import ./words { Space, WrittenWord, text_of }

pub spec fn has_seam_for_each_choice(verse: Verse, reading: Reading) -> Bool {
  verse.seams.size == reading.choices.size and are_in_order(verse.seams, verse.written.words)
}

// `cut` is the gap between the halves, if the line has them.
pub fn show(verse: Verse, reading: Reading, cut: Size? = none) -> Text {
  proved require has_seam_for_each_choice(verse, reading)
  claim is_written_with(result, verse, seam_signs(verse, reading, cut))

  write_with(verse, seam_signs(verse, reading, cut))
}

// It's all the line's letters, in order, with each sign at its own seam.
pub spec fn is_written_with(text: Str, verse: Verse, signs: [Text]) -> Bool {
  require verse.seams.size == signs.size

  written = verse.written.words
  opening = show_edge(written[0].space_before).bytes
  middle = spelled_out(written, written.size, verse.seams, signs)
  text.bytes == (opening + middle + show_edge(verse.written.ending).bytes).trim()
}

pub fn write_with(verse: Verse, signs: [Text]) -> Text {
  proved require are_in_order(verse.seams, verse.written.words) and verse.seams.size == signs.size
  claim is_written_with(result, verse, signs)

  var shown = show_edge(verse.written.words[0].space_before)
  add_letters(edit shown, verse.written.words, verse.seams, signs)
  shown.add(show_edge(verse.written.ending))
  shown.trim()
}

// The letters of the first `count` words, in order, each after the sign of the seam that's at it.
spec fn spelled_out(written: [WrittenWord], count: Int, seams: [Seam], signs: [Text]) -> [u8] {
  require 0 <= count <= written.size and seams.size == signs.size

  if count == 0 { return [] }
  spelled_out(written, count - 1, seams, signs)
    + letters_out(written[count - 1].letters, count - 1, seams, signs)
}

// The same for the first letters of one word.
spec fn letters_out(letters: [Char], word: Int, seams: [Seam], signs: [Text]) -> [u8] {
  require seams.size == signs.size

  last = letters.last() else return []
  at = letters.size - 1
  sign = if seams.find_where(seam => seam.word == word and seam.letter == at) is some(found) {
    signs[found].bytes
  } else {
    []
  }

  letters_out(letters[..at], word, seams, signs) + sign + "{last}".bytes
}

fn add_letters(edit shown: Text, written: [WrittenWord], seams: [Seam], signs: [Text]) {
  proved require are_in_order(seams, written) and seams.size == signs.size
  claim shown.bytes == (old shown).bytes + spelled_out(written, written.size, seams, signs)

  var next = 0
  for index, word in written {
    invariant is_next(next, seams, index, 0)

    spec before = shown.bytes
    for at, letter in word.letters {
      invariant shown.bytes == before + letters_out(word.letters[..at], index, seams, signs)
      invariant is_next(next, seams, index, at)

      if seams.get(next) is some(seam) and seam.word == index and seam.letter == at {
        shown.add(signs[next])
        next += 1
      }

      shown.push_char(letter)
    }
  }
}

// Just `next` seams come before that letter.
spec fn is_next(next: Int, seams: [Seam], word: Int, letter: Int) -> Bool {
  0 <= next <= seams.size
    and every at, seam in seams { comes_before(seam, word, letter) == (at < next) }
}

// Only a plain diphthong, or a space beside a consonant, may go without a sign.
spec fn is_sign_for(sign: Text, seam: Seam, choice: Choice) -> Bool {
  if seam.is_between_words() {
    if choice.is_joined {
      sign.contains("‿")
    } else {
      sign.contains(" | ") or seam.onset is :consonant
    }
  } else if choice.is_joined {
    sign == "~" or sign == "" and seam.onset is :diphthong and choice.gap is not :marked(_)
  } else {
    sign == "·"
  }
}

pub fn seam_signs(verse: Verse, reading: Reading, cut: Size?) -> List<Text> {
  proved require has_seam_for_each_choice(verse, reading)
  claim result.size == verse.seams.size
  claim every at, seam in verse.seams {
    if cut == some(at) {
      result[at].contains(" || ")
    } else {
      is_sign_for(result[at], seam, reading.choices[at])
    }
  }

  List.filled_by(verse.seams.size, at => {
    seam = verse.seams[at]
    space = verse.written.words[seam.word].space_before
    if cut == some(at) {
      with_sign(space, " || ")
    } else {
      show_seam(seam, reading.choices[at], space)
    }
  })
}

fn show_seam(seam: Seam, choice: Choice, space: Space) -> Text {
  claim is_sign_for(result, seam, choice)

  if seam.is_between_words() {
    if choice.is_joined { return with_sign(space, "‿") }
    is_plain = seam.onset is :consonant and space.mark is none
    return if is_plain { space.text } else { with_sign(space, " | ") }
  }

  if not choice.is_joined { return "·" }
  if seam.onset is :diphthong and choice.gap is not :marked(_) { "" } else { "~" }
}

fn show_edge(space: Space) -> Text {
  if space.mark is none { space.text } else { with_sign(space, " | ") }
}

// Puts a sign after the punctuation that closes one word, and before any that opens the next.
fn with_sign(space: Space, sign: Str) -> Text {
  claim result.contains(sign)

  (closing, opening) = space.text.cut(' ')
  "{closing}{sign}{(opening else "").trim()}"
}

spec fn are_notes_for(notes: [Text], taken: [meter.License]) -> Bool {
  notes.size == taken.size
    and every at, license in taken { license.title.bytes.is_prefix_of(notes[at].bytes) }
}

// Names each license that the reading takes, as in "hiatus: mi | alma".
pub fn license_notes(verse: Verse, reading: Reading) -> List<Text> {
  proved require has_seam_for_each_choice(verse, reading)

  spec taken = reading.choices.filter_map(choice => choice.license())
  claim are_notes_for(result, taken)

  var notes = List<Text>()
  for at, choice in reading.choices {
    license = choice.license() else continue
    seam = verse.seams[at]
    letters = verse.written.words[seam.word].letters
    place = if seam.is_between_words() {
      sign = if choice.is_joined { "‿" } else if license is :weak_cut { " || " } else { " | " }
      "{text_of(verse.written.words[seam.word - 1].letters)}{sign}{text_of(letters)}"
    } else {
      sign = if choice.is_joined { "~" } else { "·" }
      "{text_of(letters[..seam.letter])}{sign}{text_of(letters[seam.letter..])}"
    }

    notes.push("{license.title}: {place}")
  }

  notes
}
