// Lays out a checked poem for the editor to read.
import ./poem { Poem }
import ./scan { Verdict }

pub fn write(checked: Poem) -> Text {
  var report = row("line", "count", "reading")
  for stanza in checked.stanzas {
    for line in stanza {
      report.add(row("{line.number}", count_cell(line.finding.verdict), line.finding.text))
      for note in line.finding.notes { report.add(row("", "", "  {note}")) }
    }

    report.add("\n")
  }

  report.add("Lines that fit: {checked.fit_count()} of {checked.line_count()}\n")
  report
}

fn row(number: Str, count: Str, text: Str) -> Text {
  "{number.pad_start(4)}  {count.pad_end(9)}  {safe_to_print(text)}\n"
}

fn count_cell(verdict: Verdict) -> Text {
  match verdict {
    :fits(length, syllables) if length > syllables => "{length} ({syllables}+{length - syllables})"
    :fits(length, syllables) if length < syllables => "{length} ({syllables}-{syllables - length})"
    :fits(length, _) => "{length}"
    :too_short(_) => "TOO SHORT"
    :too_long(_) => "TOO LONG"
    :unreadable => "UNCOUNTED"
  }
}

// A poem comes from someone else, so it mustn't be able to send commands to the editor's terminal.
fn safe_to_print(text: Str) -> Text {
  var safe = ""
  for c in text.chars {
    safe.push_char(if c.is_unsafe_to_print() and c != '\t' { '\u{fffd}' } else { c })
  }

  safe
}
