// Lays out a checked poem for the editor to read.
import ./poem { CheckedLine, Poem }
import ./rhyme { Role }
import ./scan { Verdict }

pub fn write(checked: Poem) -> Text {
  var report = row("line", "count", "rhyme", "reading")
  for stanza in checked.stanzas {
    for line in stanza {
      count = count_cell(line.finding.verdict)
      label = line.rhyme.label(line.measure.total())
      report.add(row("{line.number}", count, label, line.finding.text))
      for note in line.finding.notes { report.add(row("", "", "", "  {note}")) }
    }

    report.add("\n")
  }

  rhymes = pattern(checked, line => line.rhyme)
  assonances = pattern(checked, line => line.assonance)
  report.add("Rhyme: {rhymes}\n")
  if assonances != rhymes { report.add("Assonance: {assonances}\n") }
  report.add("Lines that fit: {checked.fit_count()} of {checked.line_count()}\n")
  report
}

fn pattern(checked: Poem, role_of: fn(CheckedLine) -> Role) -> Text {
  checked.stanzas
    .map(stanza => stanza.map(line => role_of(line).label(line.measure.total())).join(""))
    .join(" ")
}

fn row(number: Str, count: Str, label: Str, text: Str) -> Text {
  "{number.pad_start(4)}  {count.pad_end(9)}  {label.pad_end(5)}  {safe_to_print(text)}\n"
}

fn count_cell(verdict: Verdict) -> Text {
  match verdict {
    :fits(length, syllables) if length > syllables => "{length} ({syllables}+{length - syllables})"
    :fits(length, syllables) if length < syllables => "{length} ({syllables}-{syllables - length})"
    :fits(length, _) => "{length}"
    :fits_in_halves(wanted) => "{wanted}"
    :no_cut_fits => "NO FIT"
    :off_beat => "OFF BEAT"
    :too_short(_) => "TOO SHORT"
    :too_long(_) => "TOO LONG"
    :unreadable => "UNCOUNTED"
  }
}

// A poem comes from someone else, so it mustn't be able to send commands to the editor's terminal.
fn safe_to_print(text: Str) -> Text {
  var safe = ""
  for c in text.chars {
    safe.push_char(if c.is_unsafe_to_print() and c != '\t' { '\u{fffd}' } else { c })
  }

  safe
}
