// Checks one line against the length that it should have.
import ./beats
import ./brief
import ./cuts
import ./dips
import ./halves { Division, Halves }
import ./lengths { Measure }
import ./meter { Length, Reading }
import ./notation
import ./spelling { SpelledWord }
import ./verse
import ./words { Problem }

pub type Verdict =
  | fits(length: Length, syllables: Size)
  | too_short(at_most: Int)
  | too_long(at_least: Int)
  | fits_in_halves(Halves)
  | no_cut_fits
  | off_beat
  | unreadable

// How a reading is printed.
pub type Style = full | brief

pub data Finding {
  verdict: Verdict,
  text: Text,  // the reading if the line fits, or else the line itself
  notes: List<Text>,
  last_word: SpelledWord? = none,  // none if the line is unreadable
}

spec fn is_least_forced(best: Reading, read: verse.Verse) -> Bool {
  read.can_be_said_as(best) and every other: Reading {
    if read.can_be_said_as(other) and other.length() == best.length() {
      meter.total_force(best.choices) <= meter.total_force(other.choices)
    }
  }
}

spec fn obeys_marks(reading: Reading, read: verse.Verse) -> Bool {
  reading.choices.size == read.walled.gaps.size and every at, gap in read.walled.gaps {
    if gap is :marked(mark) { reading.choices[at].is_joined == (mark is :join) }
  }
}

pub fn check_for(text: Str, measure: Measure, style: Style) -> Finding {
  match measure {
    :whole(length) => check(text, length, style)
    :halves(wanted) => check_halves(text, wanted, style)
    :with_beats => check_beats(text, style)
  }
}

// The style changes nothing but the text of a line that fits.
pub proof fn style_only_changes_readings(text: Str, measure: Measure) {
  claim if check_for(text, measure, :full) returns full
      and check_for(text, measure, :brief) returns short {
    short.verdict == full.verdict
      and short.notes == full.notes
      and short.last_word == full.last_word
      and (full.verdict is :fits(_, _) | :fits_in_halves(_) or short.text == full.text)
  }
}

fn uncounted(text: Str, problem: Problem) -> Finding {
  Finding { verdict: :unreadable, text, notes: ["can't be counted: {problem.message()}"] }
}

fn show(line: verse.Verse, reading: Reading, style: Style, cut: Size? = none) -> Text {
  proved require notation.has_seam_for_each_choice(line, reading)
  claim if style is :full { result == notation.show(line, reading, cut) }
  claim if style is :brief { result == brief.show(line, reading, cut) }

  match style {
    :full => notation.show(line, reading, cut)
    :brief => brief.show(line, reading, cut)
  }
}

fn fitting(line: verse.Verse, reading: Reading, style: Style) -> Finding {
  proved require line.is_consistent() and reading.choices.size == line.seams.size

  Finding {
    verdict: :fits(reading.length(), reading.syllables()),
    text: show(line, reading, style),
    notes: notation.licenses(line, reading),
    last_word: line.last_word(),
  }
}

fn check(text: Str, length: Length, style: Style = :full) -> Finding {
  // A line that doesn't fit is never rewritten.
  claim if result.verdict is not :fits(_, _) { result.text == text }

  // A line goes uncounted only if it can't be read, and otherwise it rhymes by its own last word.
  claim (result.verdict is :unreadable) == (verse.read(text) fails _)
  claim if result.verdict is :unreadable { result.last_word is none }
  claim if verse.read(text) returns read { result.last_word == some(read.last_word()) }

  // The verdict is true of every way to say the line, wherever its dips are parted.
  claim if verse.read(text) returns read {
    match result.verdict {
      :fits(found, _) => found == length and read.walled.best_reading(length).length() == length
      :too_short(most) => most < length and every other: Reading {
        if read.can_be_said_as(other) { other.length() <= most }
      }
      :too_long(least) => least > length and every other: Reading {
        if read.can_be_said_as(other) { other.length() >= least }
      }
      else => false
    }
  }

  // "At most" and "at least" name a length that the line can really have.
  claim if verse.read(text) returns read
      and result.verdict is :too_short(nearest) | :too_long(nearest) {
    read.walled.best_reading(length).length() == nearest
  }

  // The text, the licenses and the count are all those of one reading, and none is less forced.
  claim if verse.read(text) returns read and result.verdict is :fits(_, syllables) {
    spec best = read.walled.best_reading(length)
    result.text == show(read, best, style)
      and result.notes == notation.licenses(read, best)
      and syllables == best.syllables()
      and is_least_forced(best, read)
  }

  line = verse.read(text) catch problem { return uncounted(text, problem) }
  reading = line.walled.best_reading(length)
  found = reading.length()
  if found == length { return fitting(line, reading, style) }

  natural = line.walled.natural_reading().length()
  if found < length {
    note = "too short for {length}: it counts {natural}, and at most {found} if forced"
    Finding { verdict: :too_short(found), text, notes: [note], last_word: line.last_word() }
  } else {
    note = "too long for {length}: it counts {natural}, and at least {found} if forced"
    Finding { verdict: :too_long(found), text, notes: [note], last_word: line.last_word() }
  }
}

fn check_halves(text: Str, wanted: Halves, style: Style = :full) -> Finding {
  // A line that doesn't fit is never rewritten.
  claim if result.verdict is not :fits_in_halves(_) { result.text == text }

  // The reasons not to count it are the whole line's, and then a misplaced ||.
  claim if verse.read(text) fails problem { result == uncounted(text, problem) }
  claim if verse.read(text) returns read {
    if cuts.has_misplaced_cut(read.written) {
      result == uncounted(text, :misplaced_cut)
    } else {
      (result.verdict == :fits_in_halves(wanted) or result.verdict is :no_cut_fits)
        and result.last_word == some(read.last_word())
    }
  }

  // It's said not to fit only if no way to say its halves does, at any permitted cut.
  claim if verse.read(text) returns read
      and cuts.permitted(read) returns permitted
      and result.verdict is :no_cut_fits {
    every other: Division {
      not (permitted.has(other.cut) and other.fits(read.open, wanted))
    }
  }

  // The text and the licenses are those of one division, and no other is better.
  claim if verse.read(text) returns read
      and cuts.permitted(read) returns permitted
      and result.verdict is :fits_in_halves(_) {
    halves.best_division(read.open, permitted, wanted) is some(best)
      and permitted.has(best.cut)
      and best.fits(read.open, wanted)
      and obeys_marks(best.reading(), read)
      and result.text == show(read, best.reading(), style, best.cut.at)
      and result.notes == notation.licenses(read, best.reading())
      and every other: Division {
        if permitted.has(other.cut) and other.fits(read.open, wanted) { best.is_as_good_as(other) }
      }
  }

  line = verse.read(text) catch problem { return uncounted(text, problem) }
  permitted = cuts.permitted(line) catch problem { return uncounted(text, problem) }
  if halves.best_division(line.open, permitted, wanted) is some(division) {
    proof halves.keeps_marks(division, line.open, wanted)
    reading = division.reading()
    return Finding {
      verdict: :fits_in_halves(wanted),
      text: show(line, reading, style, division.cut.at),
      notes: notation.licenses(line, reading),
      last_word: line.last_word(),
    }
  }

  reason = if halves.nearest_counts(line.open, permitted, wanted) is some(counts) {
    word = line.written.words[counts.cut.word - 1]
    "it counts {counts.first}+{counts.second}, cut after \"{word.text}\""
  } else {
    "it has no place for a cut"
  }

  note = "not {wanted}: {reason}"
  Finding { verdict: :no_cut_fits, text, notes: [note], last_word: line.last_word() }
}

fn check_beats(text: Str, style: Style = :full) -> Finding {
  // A line that can't be read, or can't have 11, gets the answer that it would without beats.
  claim if verse.read(text) fails problem { result == uncounted(text, problem) }
  claim if verse.read(text) returns read {
    if read.walled.best_reading(11).length() != 11 {
      result == check(text, 11, style)
    } else {
      result.verdict is :fits(11, _) | :off_beat and result.last_word == some(read.last_word())
    }
  }

  // It's off the beat only if no way to say it fits, and then it isn't rewritten.
  claim if verse.read(text) returns read and result.verdict is not :fits(_, _) {
    result.text == text
      and every other: Reading { not beats.StressedLine(read).is_fitted_by(other) }
  }

  // The text, the licenses and the count are all those of one reading, and none is less forced.
  claim if verse.read(text) returns read and result.verdict is :fits(_, _) {
    beats.StressedLine(read).best_reading() is some(best)
      and result == fitting(read, best, style)
      and read.can_be_said_as(best)
      and obeys_marks(best, read)
      and beats.StressedLine(read).is_fitted_by(best)
      and every other: Reading {
        if beats.StressedLine(read).is_fitted_by(other) {
          meter.total_force(best.choices) <= meter.total_force(other.choices)
        }
      }
  }

  line = verse.read(text) catch problem { return uncounted(text, problem) }
  plain = line.walled.best_reading(beats.length)
  with_stresses = beats.StressedLine(line)

  // The walls lose no length, so a line that can have the beats has 11 without them.
  prove every other: Reading {
    if with_stresses.is_fitted_by(other) { plain.length() == beats.length }
  } by {
    prove if with_stresses.is_fitted_by(other) { dips.is_matched(other, line.walled) }
  }

  if plain.length() != beats.length { return check(text, beats.length, style) }
  if with_stresses.best_reading() is some(reading) { return fitting(line, reading, style) }

  stressed = with_stresses.stressed_syllables(plain).map(syllable => "{syllable}").join(" ")
  note = "off beat: it's stressed on {stressed}, and needs 6, or 4 and 8"
  Finding { verdict: :off_beat, text, notes: [note], last_word: line.last_word() }
}
