// The command: reads a poem, prints the report, and says by its exit code whether every line fits.
must only panic explicitly

import cli
import io
import ./lengths { Lengths }
import ./poem
import ./report
import ./rhyme { Accent }

// Counts the syllables of a Spanish poem, and prints each line's least forced reading and the
// rhymes.
//
// Between words, _ joins and | breaks. Inside a word, ~ joins, and · or a diaeresis separates.
// In a line that has halves, || fixes the cut.
data Options {
  length: Lengths,  // the syllables in a line (8), its halves (7+7), or each line of a stanza (7,5)
  rhythm: Bool,  // a line of 11 has to be stressed on syllable 6, or on both 4 and 8
  seseo: Bool,  // rhyme z and soft c with s, as in cruz and Jesús
  brief: Bool,  // print each reading as ordinary text, with signs at its licenses
  file: cli.FileOrDash?,  // the poem, in UTF-8, or else it's read from standard input
}

Options is cli.Cli { length as "-n --length N", file as "FILE" }

fn main() -> u8 {
  options = cli.read<Options>("verso") catch e { return cli.report(e) }
  bytes = io.reader_or_stdin(options.file?.path()).read_all() catch e {
    return io.report(2, "verso: {e}")
  }

  text = bytes.utf8() else return io.report(2, "verso: the poem has to be saved as UTF-8 text")
  wanted = if options.rhythm { options.length.with_rhythm() } else { options.length }
  accent: Accent = if options.seseo { :seseo } else { :castilian }
  checked = poem.check(text, wanted, accent, if options.brief { :brief } else { :full })
  if checked.line_count() == 0 { return io.report(2, "verso: there are no lines of verse") }

  io.with_stdout(add => add(report.write(checked))) catch e {
    return io.report(3, "verso: the output is incomplete: {e}")
  }

  if checked.fit_count() == checked.line_count() { 0 } else { 1 }
}
