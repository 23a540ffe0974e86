// Works out what may happen at each gap between a line's vowels, from its spelling and its marks.
part verse_terms

import ./dips
import ./marks
import ./meter { Gap, License, Mark }
import ./onsets
import ./refusals
import ./spelling { Onset, SpelledWord }
import ./stresses
import ./words { Problem, WrittenWord }

// Where a gap lies in the written line, and what spelling alone says of it.
pub data Seam {
  word: Size,    // the word of the vowel after the gap
  letter: Size,  // where a syllable would begin in that word
  onset: Onset,
}

pub fn Seam.is_between_words(self) -> Bool { @letter == 0 }

// A line of the poem, as it's been read: its words, and what may happen between its vowels.
pub data Verse {
  written: words.Words,
  spelled: List<SpelledWord>,  // one for each written word
  open: dips.OpenLine,         // the gaps as spelling and the marks leave them
  walled: meter.Line,          // `open`, with its dips walled off
  seams: List<Seam>,           // one for each of the line's gaps
} where spelled.size == written.words.size > 0

pub fn Verse.last_word(self) -> SpelledWord { @spelled[@spelled.size - 1] }

pub fn Verse.read(text: Str) -> Verse {
  // Ordinary words are never refused, and the words that are counted are the written ones.
  claim if words.split(text) returns written and refusals.is_ordinary(written) { succeeds }
  claim if succeeds {
    result.written == words.split(text)
      and refusals.are_spellings_of(result.spelled, result.written.words)
  }

  // A line is only counted if each of its words is said as it's spelled.
  claim if succeeds { refusals.are_said_as_spelled(result.written.words) }

  // Otherwise the poet is asked to write out the first word that isn't.
  claim if words.split(text) returns written and refusals.has_word_to_write_out(written) {
    fails problem and refusals.names_first_to_write_out(problem, written.words)
  }

  // There's a gap between each vowel and the next, and the stress is at the last word's.
  claim if succeeds {
    result.walled.gaps.size == result.seams.size == vowel_count(result.spelled) - 1
      and result.walled.stress
        == vowel_count(result.spelled[..result.spelled.size - 1]) + result.last_word().stress
  }

  // Each mark is at its own gap, and no other gap is marked.
  claim if succeeds {
    every index in 0..result.spelled.size {
      has_marks_of(
        result.walled.gaps,
        vowel_count(result.spelled[..index]),
        result.written.words,
        result.spelled,
        index,
      )
    }
  }

  // A join at an end of the line has no gap, so it's refused and not ignored.
  claim if succeeds { not refusals.has_join_at_an_end(result.written) }

  // Each gap's seam is between the gap's own two vowels.
  claim if succeeds {
    are_in_order(result.seams, result.written.words) and every index in 0..result.spelled.size {
      has_seams_of(result.seams, vowel_count(result.spelled[..index]), result.spelled, index)
    }
  }

  claim if succeeds { are_walled_at_consonants(result.open.gaps, result.seams) }

  // The dips are those of the line's own vowels, and their walls lose no reading.
  claim if succeeds {
    result.open.openness
        == result.spelled.flat_map(word => word.vowels.map(vowel => vowel.sound.openness))
      and result.walled == result.open.walled()
  }

  claim if succeeds { result.is_consistent() }

  written = words.split(text)
  spelled = refusals.spell(written)
  var gaps = List<Gap>(), seams = List<Seam>()
  for index in 0..spelled.size {
    invariant gaps.size == seams.size == max(vowel_count(spelled[..index]) - 1, 0)
    invariant vowel_count(spelled[..index]) >= index
    invariant every done in 0..index {
      has_marks_of(gaps, vowel_count(spelled[..done]), written.words, spelled, done)
    }

    invariant are_in_order(seams, written.words) and every seam in seams { seam.word < index }
    invariant every done in 0..index {
      has_seams_of(seams, vowel_count(spelled[..done]), spelled, done)
    }

    invariant are_walled_at_consonants(gaps, seams)

    add_gaps(edit gaps, edit seams, written.words, spelled, index)
  }

  last_word = spelled[spelled.size - 1]
  stress = gaps.size - (last_word.vowels.size - 1 - last_word.stress)
  openness = spelled.flat_map(word => word.vowels.map(vowel => vowel.sound.openness))
  proof one_level_for_each_vowel(spelled)
  open = dips.OpenLine { gaps, stress, openness }
  walled = open.walled()
  Verse { written, spelled, open, walled, seams }
}

// Adds the gap before each vowel of the word at `index`. The line's first vowel has none.
fn add_gaps(
  edit gaps: List<Gap>,
  edit seams: List<Seam>,
  written: [WrittenWord],
  spelled: [SpelledWord],
  index: Size,
) {
  require index < written.size == spelled.size and gaps.size == seams.size
  require index > 0 or gaps.is_empty()
  claim if succeeds {
    gaps.size == seams.size == (old gaps).size + spelled[index].vowels.size - Int(index == 0)
      and (old gaps).is_prefix_of(gaps)
      and has_marks_of(gaps, (old gaps).size + Int(index > 0), written, spelled, index)
  }

  proved require spelled[index].letters.size == written[index].letters.size
  proved require are_in_order(seams, written) and every seam in seams { seam.word < index }
  claim if succeeds {
    (old seams).is_prefix_of(seams)
      and has_seams_of(seams, (old seams).size + Int(index > 0), spelled, index)
      and are_in_order(seams, written)
      and every seam in seams { seam.word <= index }
  }

  proved require are_walled_at_consonants(gaps, seams)
  claim if succeeds { are_walled_at_consonants(gaps, seams) }
  claim if refusals.has_no_join_or_inner_mark(written[index]) { succeeds }

  word = written[index]
  inner = marks.inside(word, spelled[index])
  if index > 0 {
    onset = onsets.across(written, spelled, index)
    is_last = index == spelled.size - 1
    mark = marks.across(written, spelled, index)
    if word.space_before.mark is some(:join) and mark is some(:split) {
      fail Problem.two_marks(word.text)
    }

    seams.push(Seam { word: index, letter: 0, onset })
    gaps.push(gap_for(mark, onset, word.text, () => {
      license_across(spelled[index - 1], word.space_before, spelled[index], is_last)
    }))
  }

  stem = stresses.stressed_stem(spelled[index])
  for vowel in 1..spelled[index].vowels.size {
    invariant gaps.size == seams.size == (old gaps).size + vowel - Int(index == 0)

    onset = spelled[index].vowels[vowel].onset
    letter = inner[vowel]?.before_letter else spelled[index].syllable_start(vowel)
    seams.push(Seam { word: index, letter, onset })
    gaps.push(gap_for(inner[vowel]?.mark, onset, word.text, () => {
      // A place before -mente weighs what it would in that part alone.
      if stem is some(part) and vowel < part.vowels.size { return license_inside(part, vowel) }
      license_inside(spelled[index], vowel)
    }))
  }
}

// Fails if the poet joins two vowels that have a consonant between them. Most gaps have one, so
// the license is only worked out where it's needed.
fn gap_for(mark: Mark?, onset: Onset, place: Str, license: fn() -> License) -> Gap {
  claim if succeeds and mark is some(given) { result == :marked(given) }
  claim if succeeds and mark is none {
    result is not :marked(_) and (result is :wall) == (onset is :consonant)
  }

  claim fails == (mark is some(:join) and onset is :consonant)

  if mark is some(:join) and onset is :consonant { fail Problem.nothing_to_join(place) }
  if mark is some(given) { return :marked(given) }
  match onset {
    :consonant => :wall
    :glide => :free(:glide_join)
    :hiatus | :diphthong => :free(license())
  }
}

// The license that would keep two words apart. A line's last word is always stressed.
fn license_across(
  left: SpelledWord,
  space: words.Space,
  right: SpelledWord,
  is_last: Bool,
) -> License {
  if is_last and right.stress == 0 { return :hiatus_before_last_stress }
  if space.has_punctuation() { return :hiatus_at_punctuation }
  if stresses.is_stressed(right, 0) { return :hiatus_before_stress }
  if stresses.is_stressed(left, left.vowels.size - 1) { return :hiatus_after_stress }
  :unstressed_hiatus
}

// The license at the free gap before the word at `index`, if the line ended with that word.
pub fn Verse.license_if_last(self, index: Size) -> License {
  require 1 <= index < @spelled.size

  written = @written.words[..index + 1]
  if onsets.across(written, @spelled[..index + 1], index) is :glide { return :glide_join }
  license_across(@spelled[index - 1], written[index].space_before, @spelled[index], true)
}

// The license that would reverse what spelling does between a vowel and the one before it.
fn license_inside(word: SpelledWord, vowel: Size) -> License {
  require 1 <= vowel < word.vowels.size

  first = word.vowels[vowel - 1].sound
  second = word.vowels[vowel].sound
  if word.vowels[vowel].onset is :diphthong {
    // Nobody says cu·an·do or gu·ar·da.
    letter_before = word.letters.get(word.vowels[vowel - 1].at - 1)
    if first is :u and letter_before is some('c' | 'g' | 'q') { return :harsh_diaeresis }

    // Poets often write su·a·ve and glo·ri·o·so, but hardly ever ci·e·lo, a·i·re or Di·os.
    is_usual = word.stress == vowel and second is not :e and not word.has_one_syllable()
    return if is_usual { :usual_diaeresis } else { :harsh_diaeresis }
  }

  if word.stress != vowel and word.stress != vowel - 1 { return :unstressed_synaeresis }
  stressed = if word.stress == vowel { second } else { first }
  if stressed.is_closed() { :harsh_synaeresis } else { :stressed_synaeresis }
}
