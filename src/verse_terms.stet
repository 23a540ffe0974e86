// The terms in which `Verse.read` claims to have read a line rightly.
part of verse

pub spec fn Verse.can_be_said_as(self, reading: meter.Reading) -> Bool {
  dips.is_way_to_say(reading, @open, @walled)
}

// What code that's given a Verse relies on.
pub spec fn Verse.is_consistent(self) -> Bool {
  dips.only_adds_walls(@walled, @open)
    and @walled.gaps.size == @seams.size == vowel_count(@spelled) - 1
    and are_in_order(@seams, @written.words)
    and @walled.stress == vowel_count(@spelled[..@spelled.size - 1]) + @last_word().stress
    and every index in 0..@spelled.size {
      has_marks_of(@walled.gaps, vowel_count(@spelled[..index]), @written.words, @spelled, index)
    }
}

// The line's vowels are numbered from 0, and the gap before the vowel n is the gap n - 1.
pub spec fn vowel_count(spelled: [SpelledWord]) -> Int { spelled.sum(word => word.vowels.size) }

// The gap has a mark just if the poet put that mark before the vowel.
spec fn is_gap_before(
  gap: Gap,
  written: [WrittenWord],
  spelled: [SpelledWord],
  index: Int,
  vowel: Int,
) -> Bool {
  require 0 <= index < spelled.size == written.size and 0 <= vowel < spelled[index].vowels.size

  if vowel == 0 {
    index > 0
      and (gap is :marked(:join)) == marks.is_marked_across(written, spelled, index, :join)
      and (gap is :marked(:split)) == marks.is_marked_across(written, spelled, index, :split)
  } else {
    (gap is :marked(:join)) == marks.is_marked(written[index], spelled[index], vowel, :join)
      and (gap is :marked(:split)) == marks.is_marked(written[index], spelled[index], vowel, :split)
  }
}

// `first` is the number of the first vowel of the word at `index`.
spec fn has_marks_of(
  gaps: [Gap],
  first: Int,
  written: [WrittenWord],
  spelled: [SpelledWord],
  index: Int,
) -> Bool {
  require 0 <= index < spelled.size == written.size

  0 <= first
    and first + spelled[index].vowels.size <= gaps.size + 1
    and marks.has_place_for_each_mark(written[index], spelled[index])
    and marks.keeps_silent_us(written[index], spelled[index])
    and every vowel in 0..spelled[index].vowels.size {
      first + vowel == 0 or is_gap_before(gaps[first + vowel - 1], written, spelled, index, vowel)
    }
}

// Each of the word's seams is after one vowel and no later than the next, or else at its start.
spec fn has_seams_of(seams: [Seam], first: Int, spelled: [SpelledWord], index: Int) -> Bool {
  require 0 <= index < spelled.size

  0 <= first
    and first + spelled[index].vowels.size <= seams.size + 1
    and every vowel in 0..spelled[index].vowels.size {
      first + vowel == 0 or is_seam_before(seams[first + vowel - 1], spelled, index, vowel)
    }
}

spec fn is_seam_before(seam: Seam, spelled: [SpelledWord], index: Int, vowel: Int) -> Bool {
  require 0 <= index < spelled.size and 0 <= vowel < spelled[index].vowels.size

  has_consonant = spelled[index].vowels[vowel].onset is :consonant
    or vowel == 0 and index > 0 and not spelled[index - 1].ends_in_vowel()
  seam.word == index
    and (seam.onset is :consonant) == has_consonant
    and if vowel == 0 {
      seam.letter == 0
    } else {
      marks.is_just_before(seam.letter, spelled[index], vowel)
    }
}

// A consonant always parts two vowels. Otherwise only the poet or a dip takes the choice away.
spec fn are_walled_at_consonants(gaps: [Gap], seams: [Seam]) -> Bool {
  gaps.size == seams.size and every at, gap in gaps {
    if seams[at].onset is :consonant { gap is :wall | :marked(:split) } else { gap is not :wall }
  }
}

pub spec fn comes_before(seam: Seam, word: Int, letter: Int) -> Bool {
  seam.word < word or seam.word == word and seam.letter < letter
}

// Each seam is at a letter other than the line's first, and comes after those before it.
pub spec fn are_in_order(seams: [Seam], written: [WrittenWord]) -> Bool {
  every at, seam in seams {
    seam.word < written.size
      and seam.letter < written[seam.word].letters.size
      and (seam.word > 0 or seam.letter > 0)
      and every earlier in 0..at { comes_before(seams[earlier], seam.word, seam.letter) }
  }
}
