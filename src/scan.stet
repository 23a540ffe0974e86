// Checks one line against the length that it should have.
import ./beats { StressedLine }
import ./brief
import ./cuts
import ./dips
import ./halves { Division, Halves }
import ./lengths { Measure }
import ./meter { Length, Reading }
import ./notation
import ./spelling { SpelledWord }
import ./verse { Verse }
import ./words { Problem }

pub type Verdict =
  | fits(length: Length, syllables: Size)
  | too_short(at_most: Int)
  | too_long(at_least: Int)
  | fits_in_halves(Halves)
  | no_cut_fits
  | off_beat
  | unreadable

// How a reading is printed.
pub type Style = full | brief

pub data Finding {
  verdict: Verdict,
  text: Text,  // the reading if the line fits, or else the line itself
  notes: List<Text>,
  last_word: SpelledWord? = none,  // none if the line is unreadable
}

spec fn is_least_forced(best: Reading, verse: Verse) -> Bool {
  verse.can_be_said_as(best) and every other: Reading {
    if verse.can_be_said_as(other) and other.length() == best.length() {
      meter.total_force(best.choices) <= meter.total_force(other.choices)
    }
  }
}

spec fn obeys_marks(reading: Reading, verse: Verse) -> Bool {
  reading.choices.size == verse.walled.gaps.size and every at, gap in verse.walled.gaps {
    if gap is :marked(mark) { reading.choices[at].is_joined == (mark is :join) }
  }
}

pub fn check(text: Str, measure: Measure, style: Style) -> Finding {
  // A line that doesn't fit is never rewritten.
  claim if result.verdict is not :fits(_, _) | :fits_in_halves(_) { result.text == text }

  // The reasons not to count it are the whole line's, and then a misplaced || if it has halves.
  claim if Verse.read(text) fails problem { result == uncounted(text, problem) }
  claim if Verse.read(text) returns verse {
    if measure is :halves(_) and cuts.has_misplaced_cut(verse.written) {
      result == uncounted(text, :misplaced_cut)
    } else {
      result.verdict is not :unreadable and result.last_word == some(verse.last_word())
    }
  }

  // A line that isn't counted has no word to rhyme by.
  claim if result.verdict is :unreadable { result.last_word is none }

  // The verdict is the one that was judged, and the text and the licenses are those of its reading.
  claim if Verse.read(text) returns verse and judge(verse, measure) returns outcome {
    match outcome {
      :fit(verdict, reading, cut) => result.verdict == verdict
        and result.text == show(verse, reading, style, cut)
        and result.notes == notation.license_notes(verse, reading)
      :miss(verdict, note) => result.verdict == verdict and result.notes == [note]
    }
  }

  verse = Verse.read(text) catch problem { return uncounted(text, problem) }
  outcome = judge(verse, measure) catch problem { return uncounted(text, problem) }
  last_word = verse.last_word()
  match take outcome {
    :fit(verdict, reading, cut) => Finding {
      verdict,
      text: show(verse, reading, style, cut),
      notes: notation.license_notes(verse, reading),
      last_word,
    }
    :miss(verdict, note) => Finding { verdict, text, notes: [note], last_word }
  }
}

// The style changes nothing but the text of a line that fits.
pub proof fn style_only_changes_readings(text: Str, measure: Measure) {
  claim if check(text, measure, :full) returns full and check(text, measure, :brief) returns short {
    short.verdict == full.verdict
      and short.notes == full.notes
      and short.last_word == full.last_word
      and (full.verdict is :fits(_, _) | :fits_in_halves(_) or short.text == full.text)
  }
}

fn uncounted(text: Str, problem: Problem) -> Finding {
  Finding { verdict: :unreadable, text, notes: ["can't be counted: {problem.message()}"] }
}

fn show(verse: Verse, reading: Reading, style: Style, cut: Size?) -> Text {
  proved require notation.has_seam_for_each_choice(verse, reading)
  claim if style is :full { result == notation.show(verse, reading, cut) }
  claim if style is :brief { result == brief.show(verse, reading, cut) }

  match style {
    :full => notation.show(verse, reading, cut)
    :brief => brief.show(verse, reading, cut)
  }
}

// What a line was judged to be, before it's written out.
type Outcome = fit(Verdict, Reading, cut: Size?) | miss(Verdict, note: Text)

// It's consistent, and its walls are those that lose no reading.
spec fn is_as_read(verse: Verse) -> Bool {
  verse.is_consistent() and verse.walled == verse.open.walled()
}

fn judge(verse: Verse, measure: Measure) -> Outcome {
  proved require is_as_read(verse)
  claim match measure {
    :whole(length) => succeeds and result == judge_length(verse, length)
    :halves(wanted) => if cuts.has_misplaced_cut(verse.written) {
      fails :misplaced_cut
    } else {
      succeeds and result == judge_halves(verse, wanted)
    }
    :with_beats => succeeds and result == judge_beats(verse)
  }

  // Just the lines that fit have a reading.
  claim if succeeds {
    match result {
      :fit(verdict, _, _) => verdict is :fits(_, _) | :fits_in_halves(_)
      :miss(verdict, _) => verdict is :too_short(_) | :too_long(_) | :no_cut_fits | :off_beat
    }
  }

  match measure {
    :whole(length) => judge_length(verse, length)
    :halves(wanted) => judge_halves(verse, wanted)
    :with_beats => judge_beats(verse)
  }
}

fn fit_with(take reading: Reading) -> Outcome {
  :fit(:fits(reading.length(), reading.syllables()), reading, none)
}

// `nearest` is as near as any reading comes to the length.
fn miss_with(verse: Verse, length: Length, nearest: Int) -> Outcome {
  natural = verse.walled.natural_reading().length()
  if nearest < length {
    note = "too short for {length}: it counts {natural}, and at most {nearest} if forced"
    :miss(:too_short(nearest), note)
  } else {
    note = "too long for {length}: it counts {natural}, and at least {nearest} if forced"
    :miss(:too_long(nearest), note)
  }
}

fn judge_length(verse: Verse, length: Length) -> Outcome {
  proved require is_as_read(verse)

  // The verdict is true of every way to say the line, wherever its dips are parted. "At most" and
  // "at least" name a length that the line can really have.
  spec best = verse.walled.best_reading(length)
  claim match result {
    :fit(:fits(found, syllables), reading, none) => reading == best
      and found == length == best.length()
      and syllables == best.syllables()
      and is_least_forced(best, verse)
    :miss(:too_short(most), _) => best.length() == most < length and every other: Reading {
      if verse.can_be_said_as(other) { other.length() <= most }
    }
    :miss(:too_long(least), _) => best.length() == least > length and every other: Reading {
      if verse.can_be_said_as(other) { other.length() >= least }
    }
    else => false
  }

  reading = verse.walled.best_reading(length)
  found = reading.length()
  if found == length { fit_with(reading) } else { miss_with(verse, length, found) }
}

fn judge_halves(verse: Verse, wanted: Halves) -> Outcome {
  proved require verse.is_consistent()
  claim if cuts.has_misplaced_cut(verse.written) {
    fails :misplaced_cut
  } else {
    succeeds
      and (result is :fit(:fits_in_halves(found), _, _) and found == wanted
        or result is :miss(:no_cut_fits, _))
  }

  // It's said not to fit only if no way to say its halves does, at any permitted cut.
  claim if succeeds and cuts.permitted(verse) returns permitted and result is :miss(_, _) {
    every other: Division {
      not (permitted.has(other.cut) and other.fits(verse.open, wanted))
    }
  }

  // The reading and the cut are those of one division, and no other is better.
  claim if succeeds
      and cuts.permitted(verse) returns permitted
      and result is :fit(_, reading, cut) {
    halves.best_division(verse.open, permitted, wanted) is some(best)
      and permitted.has(best.cut)
      and best.fits(verse.open, wanted)
      and reading == best.reading()
      and cut == some(best.cut.at)
      and obeys_marks(reading, verse)
      and every other: Division {
        if permitted.has(other.cut) and other.fits(verse.open, wanted) { best.is_as_good_as(other) }
      }
  }

  permitted = cuts.permitted(verse)
  if halves.best_division(verse.open, permitted, wanted) is some(division) {
    proof halves.keeps_marks(division, verse.open, wanted)
    return :fit(:fits_in_halves(wanted), division.reading(), division.cut.at)
  }

  reason = if halves.nearest_counts(verse.open, permitted, wanted) is some(counts) {
    word = verse.written.words[counts.cut.word - 1]
    "it counts {counts.first}+{counts.second}, cut after \"{word.text}\""
  } else {
    "it has no place for a cut"
  }

  :miss(:no_cut_fits, "not {wanted}: {reason}")
}

fn judge_beats(verse: Verse) -> Outcome {
  proved require is_as_read(verse)

  // A line that can't have 11 gets the answer that it would without beats.
  claim if verse.walled.best_reading(11).length() != 11 {
    result == judge_length(verse, 11)
  } else {
    result is :fit(:fits(11, _), _, none) | :miss(:off_beat, _)
  }

  // It misses only if no way to say it fits.
  claim if result is :miss(_, _) {
    every other: Reading { not StressedLine(verse).is_fitted_by(other) }
  }

  // The count is that of the reading, and none is less forced.
  claim if result is :fit(verdict, best, _) {
    StressedLine(verse).best_reading() == some(best)
      and verdict == :fits(best.length(), best.syllables())
      and verse.can_be_said_as(best)
      and obeys_marks(best, verse)
      and StressedLine(verse).is_fitted_by(best)
      and every other: Reading {
        if StressedLine(verse).is_fitted_by(other) {
          meter.total_force(best.choices) <= meter.total_force(other.choices)
        }
      }
  }

  plain = verse.walled.best_reading(beats.length)
  line = StressedLine(verse)

  // The walls lose no length, so a line that can have the beats has 11 without them.
  prove every other: Reading {
    if line.is_fitted_by(other) { plain.length() == beats.length }
  }

  if plain.length() != beats.length { return miss_with(verse, beats.length, plain.length()) }
  if line.best_reading() is some(reading) { return fit_with(reading) }

  stressed = line.stressed_syllables(plain).map(syllable => "{syllable}").join(" ")
  :miss(:off_beat, "off beat: it's stressed on {stressed}, and needs 6, or 4 and 8")
}
