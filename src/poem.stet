// Checks a whole poem, stanza by stanza.
import unicode
import ./meter { Length }
import ./scan
import ./words

pub data Line {
  number: Int,  // in the file, from 1
  finding: scan.Finding,
}

pub fn Line.fits(self) -> Bool { @finding.verdict is :fits(_, _) }

pub data Poem { stanzas: List<List<Line>> }

pub fn Poem.line_count(self) -> Int { @stanzas.sum(stanza => stanza.size) }

pub fn Poem.fit_count(self) -> Int { @stanzas.sum(stanza => stanza.count(line => line.fits())) }

// A title, a signature or a remark begins with #.
fn is_verse(line: Str) -> Bool {
  not unicode.trim(line).starts_with("#") and not words.is_blank(line)
}

pub fn check(text: Str, length: Length) -> Poem {
  var stanzas = List<List<Line>>(), is_in_stanza = false
  for index, line in text.lines() {
    if not is_verse(line) {
      is_in_stanza = false
      continue
    }

    if not is_in_stanza { stanzas.push([]) }
    is_in_stanza = true
    edit stanza = stanzas[stanzas.size - 1]
    stanza.push(Line { number: index + 1, finding: scan.check(line, length) })
  }

  Poem { stanzas }
}
