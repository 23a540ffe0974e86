// Checks one line against the length that it should have.
import ./meter { Length, Reading }
import ./notation
import ./spelling
import ./verse

pub type Verdict =
  | fits(length: Int, syllables: Int)
  | too_short(at_most: Int)
  | too_long(at_least: Int)
  | unreadable

pub data Finding {
  verdict: Verdict,
  text: Text,  // the reading if the line fits, or else the line itself
  notes: List<Text>,
  last_word: spelling.Word? = none,  // none if the line is unreadable
}

pub fn check(text: Str, length: Length) -> Finding {
  // A line that doesn't fit is never rewritten.
  claim if result.verdict is not :fits(_, _) { result.text == text }

  // The verdict is true of all the readings that the line has.
  claim if verse.read(text) returns read {
    match result.verdict {
      :fits(found, _) => found == length and read.line.best_reading(length).length() == length
      :too_short(most) => most < length and every other: Reading {
        if meter.is_reading_of(other, read.line) { other.length() <= most }
      }
      :too_long(least) => least > length and every other: Reading {
        if meter.is_reading_of(other, read.line) { other.length() >= least }
      }
      :unreadable => false
    }
  }

  line = verse.read(text) catch problem {
    return Finding { verdict: :unreadable, text, notes: ["can't be counted: {problem.message()}"] }
  }

  reading = line.line.best_reading(length)
  found = reading.length()
  if found == length {
    return Finding {
      verdict: :fits(found, reading.syllables()),
      text: notation.show(line, reading),
      notes: notation.licenses(line, reading),
      last_word: line.last_word(),
    }
  }

  natural = line.line.natural_reading().length()
  if found < length {
    note = "too short for {length}: it counts {natural}, and at most {found} if forced"
    Finding { verdict: :too_short(found), text, notes: [note], last_word: line.last_word() }
  } else {
    note = "too long for {length}: it counts {natural}, and at least {found} if forced"
    Finding { verdict: :too_long(found), text, notes: [note], last_word: line.last_word() }
  }
}
