// Checks one line against the length that it should have.
import ./beats
import ./brief
import ./cuts
import ./dips
import ./halves { Division, Halves }
import ./lengths { Measure }
import ./meter { Length, Reading }
import ./notation
import ./spelling { SpelledWord }
import ./verse { Verse }
import ./words { Problem }

pub type Verdict =
  | fits(length: Length, syllables: Size)
  | too_short(at_most: Int)
  | too_long(at_least: Int)
  | fits_in_halves(Halves)
  | no_cut_fits
  | off_beat
  | unreadable

// How a reading is printed.
pub type Style = full | brief

pub data Finding {
  verdict: Verdict,
  text: Text,  // the reading if the line fits, or else the line itself
  notes: List<Text>,
  last_word: SpelledWord? = none,  // none if the line is unreadable
}

spec fn is_least_forced(best: Reading, verse: Verse) -> Bool {
  verse.can_be_said_as(best) and every other: Reading {
    if verse.can_be_said_as(other) and other.length() == best.length() {
      meter.total_force(best.choices) <= meter.total_force(other.choices)
    }
  }
}

spec fn obeys_marks(reading: Reading, verse: Verse) -> Bool {
  reading.choices.size == verse.walled.gaps.size and every at, gap in verse.walled.gaps {
    if gap is :marked(mark) { reading.choices[at].is_joined == (mark is :join) }
  }
}

pub fn check_for(text: Str, measure: Measure, style: Style) -> Finding {
  match measure {
    :whole(length) => check(text, length, style)
    :halves(wanted) => check_halves(text, wanted, style)
    :with_beats => check_beats(text, style)
  }
}

// The style changes nothing but the text of a line that fits.
pub proof fn style_only_changes_readings(text: Str, measure: Measure) {
  claim if check_for(text, measure, :full) returns full
      and check_for(text, measure, :brief) returns short {
    short.verdict == full.verdict
      and short.notes == full.notes
      and short.last_word == full.last_word
      and (full.verdict is :fits(_, _) | :fits_in_halves(_) or short.text == full.text)
  }
}

fn uncounted(text: Str, problem: Problem) -> Finding {
  Finding { verdict: :unreadable, text, notes: ["can't be counted: {problem.message()}"] }
}

fn show(verse: Verse, reading: Reading, style: Style, cut: Size? = none) -> Text {
  proved require notation.has_seam_for_each_choice(verse, reading)
  claim if style is :full { result == notation.show(verse, reading, cut) }
  claim if style is :brief { result == brief.show(verse, reading, cut) }

  match style {
    :full => notation.show(verse, reading, cut)
    :brief => brief.show(verse, reading, cut)
  }
}

fn fitting(verse: Verse, reading: Reading, style: Style) -> Finding {
  proved require verse.is_consistent() and reading.choices.size == verse.seams.size

  Finding {
    verdict: :fits(reading.length(), reading.syllables()),
    text: show(verse, reading, style),
    notes: notation.license_notes(verse, reading),
    last_word: verse.last_word(),
  }
}

fn check(text: Str, length: Length, style: Style = :full) -> Finding {
  // A line that doesn't fit is never rewritten.
  claim if result.verdict is not :fits(_, _) { result.text == text }

  // A line goes uncounted only if it can't be read, and otherwise it rhymes by its own last word.
  claim (result.verdict is :unreadable) == (Verse.read(text) fails _)
  claim if result.verdict is :unreadable { result.last_word is none }
  claim if Verse.read(text) returns verse { result.last_word == some(verse.last_word()) }

  // The verdict is true of every way to say the line, wherever its dips are parted.
  claim if Verse.read(text) returns verse {
    match result.verdict {
      :fits(found, _) => found == length and verse.walled.best_reading(length).length() == length
      :too_short(most) => most < length and every other: Reading {
        if verse.can_be_said_as(other) { other.length() <= most }
      }
      :too_long(least) => least > length and every other: Reading {
        if verse.can_be_said_as(other) { other.length() >= least }
      }
      else => false
    }
  }

  // "At most" and "at least" name a length that the line can really have.
  claim if Verse.read(text) returns verse
      and result.verdict is :too_short(nearest) | :too_long(nearest) {
    verse.walled.best_reading(length).length() == nearest
  }

  // The text, the licenses and the count are all those of one reading, and none is less forced.
  claim if Verse.read(text) returns verse and result.verdict is :fits(_, syllables) {
    spec best = verse.walled.best_reading(length)
    result.text == show(verse, best, style)
      and result.notes == notation.license_notes(verse, best)
      and syllables == best.syllables()
      and is_least_forced(best, verse)
  }

  verse = Verse.read(text) catch problem { return uncounted(text, problem) }
  reading = verse.walled.best_reading(length)
  found = reading.length()
  if found == length { return fitting(verse, reading, style) }

  natural = verse.walled.natural_reading().length()
  if found < length {
    note = "too short for {length}: it counts {natural}, and at most {found} if forced"
    Finding { verdict: :too_short(found), text, notes: [note], last_word: verse.last_word() }
  } else {
    note = "too long for {length}: it counts {natural}, and at least {found} if forced"
    Finding { verdict: :too_long(found), text, notes: [note], last_word: verse.last_word() }
  }
}

fn check_halves(text: Str, wanted: Halves, style: Style = :full) -> Finding {
  // A line that doesn't fit is never rewritten.
  claim if result.verdict is not :fits_in_halves(_) { result.text == text }

  // The reasons not to count it are the whole line's, and then a misplaced ||.
  claim if Verse.read(text) fails problem { result == uncounted(text, problem) }
  claim if Verse.read(text) returns verse {
    if cuts.has_misplaced_cut(verse.written) {
      result == uncounted(text, :misplaced_cut)
    } else {
      (result.verdict == :fits_in_halves(wanted) or result.verdict is :no_cut_fits)
        and result.last_word == some(verse.last_word())
    }
  }

  // It's said not to fit only if no way to say its halves does, at any permitted cut.
  claim if Verse.read(text) returns verse
      and cuts.permitted(verse) returns permitted
      and result.verdict is :no_cut_fits {
    every other: Division {
      not (permitted.has(other.cut) and other.fits(verse.open, wanted))
    }
  }

  // The text and the licenses are those of one division, and no other is better.
  claim if Verse.read(text) returns verse
      and cuts.permitted(verse) returns permitted
      and result.verdict is :fits_in_halves(_) {
    halves.best_division(verse.open, permitted, wanted) is some(best)
      and permitted.has(best.cut)
      and best.fits(verse.open, wanted)
      and obeys_marks(best.reading(), verse)
      and result.text == show(verse, best.reading(), style, best.cut.at)
      and result.notes == notation.license_notes(verse, best.reading())
      and every other: Division {
        if permitted.has(other.cut) and other.fits(verse.open, wanted) { best.is_as_good_as(other) }
      }
  }

  verse = Verse.read(text) catch problem { return uncounted(text, problem) }
  permitted = cuts.permitted(verse) catch problem { return uncounted(text, problem) }
  if halves.best_division(verse.open, permitted, wanted) is some(division) {
    proof halves.keeps_marks(division, verse.open, wanted)
    reading = division.reading()
    return Finding {
      verdict: :fits_in_halves(wanted),
      text: show(verse, reading, style, division.cut.at),
      notes: notation.license_notes(verse, reading),
      last_word: verse.last_word(),
    }
  }

  reason = if halves.nearest_counts(verse.open, permitted, wanted) is some(counts) {
    word = verse.written.words[counts.cut.word - 1]
    "it counts {counts.first}+{counts.second}, cut after \"{word.text}\""
  } else {
    "it has no place for a cut"
  }

  note = "not {wanted}: {reason}"
  Finding { verdict: :no_cut_fits, text, notes: [note], last_word: verse.last_word() }
}

fn check_beats(text: Str, style: Style = :full) -> Finding {
  // A line that can't be read, or can't have 11, gets the answer that it would without beats.
  claim if Verse.read(text) fails problem { result == uncounted(text, problem) }
  claim if Verse.read(text) returns verse {
    if verse.walled.best_reading(11).length() != 11 {
      result == check(text, 11, style)
    } else {
      result.verdict is :fits(11, _) | :off_beat and result.last_word == some(verse.last_word())
    }
  }

  // It's off the beat only if no way to say it fits, and then it isn't rewritten.
  claim if Verse.read(text) returns verse and result.verdict is not :fits(_, _) {
    result.text == text
      and every other: Reading { not beats.StressedLine(verse).is_fitted_by(other) }
  }

  // The text, the licenses and the count are all those of one reading, and none is less forced.
  claim if Verse.read(text) returns verse and result.verdict is :fits(_, _) {
    beats.StressedLine(verse).best_reading() is some(best)
      and result == fitting(verse, best, style)
      and verse.can_be_said_as(best)
      and obeys_marks(best, verse)
      and beats.StressedLine(verse).is_fitted_by(best)
      and every other: Reading {
        if beats.StressedLine(verse).is_fitted_by(other) {
          meter.total_force(best.choices) <= meter.total_force(other.choices)
        }
      }
  }

  verse = Verse.read(text) catch problem { return uncounted(text, problem) }
  plain = verse.walled.best_reading(beats.length)
  with_stresses = beats.StressedLine(verse)

  // The walls lose no length, so a line that can have the beats has 11 without them.
  prove every other: Reading {
    if with_stresses.is_fitted_by(other) { plain.length() == beats.length }
  } by {
    prove if with_stresses.is_fitted_by(other) { dips.is_matched(other, verse.walled) }
  }

  if plain.length() != beats.length { return check(text, beats.length, style) }
  if with_stresses.best_reading() is some(reading) { return fitting(verse, reading, style) }

  stressed = with_stresses.stressed_syllables(plain).map(syllable => "{syllable}").join(" ")
  note = "off beat: it's stressed on {stressed}, and needs 6, or 4 and 8"
  Finding { verdict: :off_beat, text, notes: [note], last_word: verse.last_word() }
}
