// Writes a reading out in the poets' own marks, so that it can be pasted back into a poem.
import ./meter { Choice, Reading }
import ./verse { Seam, Verse }
import ./words { Space, text_of }

pub fn show(verse: Verse, reading: Reading) -> Text {
  written = verse.written.words
  var shown = show_edge(written[0].space_before), next = 0
  for index, word in written {
    for at, letter in word.letters {
      if verse.seams.get(next) is some(seam) and seam.word == index and seam.letter == at {
        shown.add(show_seam(seam, reading.choices[next], word.space_before))
        next += 1
      }

      shown.push_char(letter)
    }
  }

  shown.add(show_edge(verse.written.ending))
  shown.trim()
}

fn show_seam(seam: Seam, choice: Choice, space: Space) -> Text {
  if seam.is_between_words() {
    if choice.is_joined { return with_sign(space, "‿") }
    is_plain = seam.onset is :consonant and space.mark is none
    return if is_plain { space.text } else { with_sign(space, " | ") }
  }

  if not choice.is_joined { return "·" }
  if seam.onset is :diphthong and choice.gap is not :marked(_) { "" } else { "~" }
}

fn show_edge(space: Space) -> Text {
  if space.mark is none { space.text } else { with_sign(space, " | ") }
}

// Puts a sign after the punctuation that closes one word, and before any that opens the next.
fn with_sign(space: Space, sign: Str) -> Text {
  (closing, opening) = space.text.cut(' ')
  "{closing}{sign}{(opening else "").trim()}"
}

spec fn are_notes_for(notes: [Text], taken: [meter.License]) -> Bool {
  notes.size == taken.size
    and every at, license in taken { license.title.bytes.is_prefix_of(notes[at].bytes) }
}

// Names each license that the reading takes, as in "hiatus: mi | alma".
pub fn licenses(verse: Verse, reading: Reading) -> List<Text> {
  spec taken = reading.choices.filter_map(choice => choice.license())
  claim are_notes_for(result, taken)

  var notes = List<Text>()
  for at, choice in reading.choices {
    invariant are_notes_for(notes, reading.choices[..at].filter_map(done => done.license()))

    license = choice.license() else continue
    seam = verse.seams[at]
    letters = verse.written.words[seam.word].letters
    place = if seam.is_between_words() {
      sign = if choice.is_joined { "‿" } else { " | " }
      "{text_of(verse.written.words[seam.word - 1].letters)}{sign}{text_of(letters)}"
    } else {
      sign = if choice.is_joined { "~" } else { "·" }
      "{text_of(letters[..seam.letter])}{sign}{text_of(letters[seam.letter..])}"
    }

    notes.push("{license.title}: {place}")
  }

  notes
}
