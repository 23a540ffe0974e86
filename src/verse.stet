// Works out what may happen at each gap between a line's vowels. It puts together what other
// modules decide: refusals, marks, onsets, licenses and dips.
part verse_terms

import ./dips
import ./licenses
import ./marks
import ./meter { Gap, License, Mark }
import ./onsets
import ./refusals
import ./spelling { Onset, SpelledWord }
import ./stresses
import ./words { Problem, WrittenWord }

// Where a gap lies in the written line, and what spelling alone says of it.
pub data Seam {
  word: Size,    // the word of the vowel after the gap
  letter: Size,  // where a syllable would begin in that word
  onset: Onset,
}

pub fn Seam.is_between_words(self) -> Bool { @letter == 0 }

// A line of the poem, as it's been read: its words, and what may happen between its vowels.
pub data Verse {
  written: words.Words,
  spelled: List<SpelledWord>,  // one for each written word
  open: dips.OpenLine,         // the gaps as spelling and the marks leave them
  walled: meter.Line,          // `open`, with its dips walled off
  seams: List<Seam>,           // one for each of the line's gaps
} where spelled.size == written.words.size > 0

pub fn Verse.last_word(self) -> SpelledWord { @spelled[@spelled.size - 1] }

pub fn Verse.read(text: Str) -> Verse {
  // Ordinary words are never refused, and the words that are counted are the written ones.
  claim if words.split(text) returns written and refusals.is_ordinary(written) { succeeds }
  claim if succeeds {
    result.written == words.split(text)
      and refusals.are_spellings_of(result.spelled, result.written.words)
  }

  // A line is only counted if each of its words is said as it's spelled.
  claim if succeeds { refusals.are_said_as_spelled(result.written.words) }

  // Otherwise the poet is asked to write out the first word that isn't.
  claim if words.split(text) returns written and refusals.has_word_to_write_out(written) {
    fails problem and refusals.names_first_to_write_out(problem, written.words)
  }

  // There's a gap between each vowel and the next, and the stress is at the last word's.
  claim if succeeds {
    result.walled.gaps.size == result.seams.size == vowel_count(result.spelled) - 1
      and result.walled.stress
        == vowel_count(result.spelled[..result.spelled.size - 1]) + result.last_word().stress
  }

  // Each mark is at its own gap, and no other gap is marked.
  claim if succeeds {
    every index in 0..result.spelled.size {
      has_marks_of(
        result.walled.gaps,
        vowel_count(result.spelled[..index]),
        result.written.words,
        result.spelled,
        index,
      )
    }
  }

  // A join at an end of the line has no gap, so it's refused and not ignored.
  claim if succeeds { not refusals.has_join_at_an_end(result.written) }

  // Each gap's seam is between the gap's own two vowels.
  claim if succeeds {
    are_in_order(result.seams, result.written.words) and every index in 0..result.spelled.size {
      has_seams_of(result.seams, vowel_count(result.spelled[..index]), result.spelled, index)
    }
  }

  claim if succeeds { are_walled_at_consonants(result.open.gaps, result.seams) }

  // The dips are those of the line's own vowels, and their walls lose no reading.
  claim if succeeds {
    result.open.openness
        == result.spelled.flat_map(word => word.vowels.map(vowel => vowel.sound.openness))
      and result.walled == result.open.walled()
  }

  claim if succeeds { result.is_consistent() }

  written = words.split(text)
  spelled = refusals.spell(written)
  openness = openness_of(spelled)
  var gaps = List<Gap>(), seams = List<Seam>()
  gaps.reserve(openness.size)
  seams.reserve(openness.size)
  for index in 0..spelled.size {
    invariant gaps.size == seams.size == max(vowel_count(spelled[..index]) - 1, 0)
    invariant vowel_count(spelled[..index]) >= index
    invariant every done in 0..index {
      has_marks_of(gaps, vowel_count(spelled[..done]), written.words, spelled, done)
    }

    invariant every done in 0..index {
      has_seams_of(seams, vowel_count(spelled[..done]), spelled, done)
    }

    add_gaps(edit gaps, edit seams, written.words, spelled, index)
  }

  last_word = spelled[spelled.size - 1]
  stress = gaps.size - (last_word.vowels.size - 1 - last_word.stress)
  open = dips.OpenLine { gaps, stress, openness }
  walled = open.walled()
  Verse { written, spelled, open, walled, seams }
}

// How far the mouth opens for each of the line's vowels.
fn openness_of(spelled: [SpelledWord]) -> List<Int> {
  claim result == spelled.flat_map(word => word.vowels.map(vowel => vowel.sound.openness))
  claim result.size == vowel_count(spelled)

  var levels = List<Int>()
  for word in spelled {
    spec before = levels
    for at, vowel in word.vowels {
      invariant levels == before + word.vowels[..at].map(done => done.sound.openness)

      levels.push(vowel.sound.openness)
    }
  }

  levels
}

// Adds the gap before each vowel of the word at `index`. The line's first vowel has none.
fn add_gaps(
  edit gaps: List<Gap>,
  edit seams: List<Seam>,
  written: [WrittenWord],
  spelled: [SpelledWord],
  index: Size,
) {
  require index < written.size == spelled.size and gaps.size == seams.size
  require index > 0 or gaps.is_empty()
  claim if succeeds {
    gaps.size == seams.size == (old gaps).size + spelled[index].vowels.size - Int(index == 0)
      and (old gaps).is_prefix_of(gaps)
      and has_marks_of(gaps, (old gaps).size + Int(index > 0), written, spelled, index)
  }

  proved require spelled[index].letters.size == written[index].letters.size
  proved require are_in_order(seams, written) and every seam in seams { seam.word < index }
  claim if succeeds {
    (old seams).is_prefix_of(seams)
      and has_seams_of(seams, (old seams).size + Int(index > 0), spelled, index)
      and are_in_order(seams, written)
      and every seam in seams { seam.word <= index }
  }

  proved require are_walled_at_consonants(gaps, seams)
  claim if succeeds { are_walled_at_consonants(gaps, seams) }
  claim if refusals.has_no_join_or_inner_mark(written[index]) { succeeds }

  word = written[index]
  inner = marks.inside(word, spelled[index])
  if index > 0 {
    onset = onsets.across(written, spelled, index)
    mark = marks.across(written, spelled, index)
    if word.space_before.mark is some(:join) and mark is some(:split) {
      fail Problem.two_marks(word.text)
    }

    seams.push(Seam { word: index, letter: 0, onset })
    gaps.push(gap_for(mark, onset, word.text, () => {
      licenses.across(written, spelled, index, onset)
    }))
  }

  stressed = stresses.of(spelled, index)
  for vowel in 1..spelled[index].vowels.size {
    invariant gaps.size == seams.size == (old gaps).size + vowel - Int(index == 0)

    onset = spelled[index].vowels[vowel].onset
    letter = inner[vowel]?.before_letter else spelled[index].syllable_start(vowel)
    seams.push(Seam { word: index, letter, onset })
    gaps.push(gap_for(inner[vowel]?.mark, onset, word.text, () => {
      licenses.inside(spelled[index], stressed, vowel)
    }))
  }
}

// Fails if the poet joins two vowels that have a consonant between them. Most gaps have one, so
// the license is only worked out where it's needed.
fn gap_for(mark: Mark?, onset: Onset, place: Str, license: fn() -> License) -> Gap {
  claim if succeeds and mark is some(given) { result == :marked(given) }
  claim if succeeds and mark is none {
    result is not :marked(_) and (result is :wall) == (onset is :consonant)
  }

  claim fails == (mark is some(:join) and onset is :consonant)

  if mark is some(:join) and onset is :consonant { fail Problem.nothing_to_join(place) }
  if mark is some(given) { return :marked(given) }
  if onset is :consonant { :wall } else { :free(license()) }
}
