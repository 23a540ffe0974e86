// Checks a whole poem, stanza by stanza.
import unicode
import ./lengths { Lengths }
import ./meter { Length }
import ./rhyme { Accent, Role }
import ./scan
import ./words

pub data Line {
  number: Int,     // in the file, from 1
  length: Length,  // that it should have
  finding: scan.Finding,
  rhyme: Role = :unknown,
  assonance: Role = :unknown,
}

pub fn Line.fits(self) -> Bool { @finding.verdict is :fits(_, _) }

pub data Poem { stanzas: List<List<Line>> }

pub fn Poem.line_count(self) -> Int { @stanzas.sum(stanza => stanza.size) }

pub fn Poem.fit_count(self) -> Int { @stanzas.sum(stanza => stanza.count(line => line.fits())) }

// A title, a signature or a remark begins with #.
fn is_verse(line: Str) -> Bool {
  not unicode.trim(line).starts_with("#") and not words.is_blank(line)
}

pub fn check(text: Str, wanted: Lengths, accent: Accent) -> Poem {
  var stanzas = List<List<Line>>(), is_in_stanza = false
  for index, line in text.lines() {
    if not is_verse(line) {
      is_in_stanza = false
      continue
    }

    if not is_in_stanza { stanzas.push([]) }
    is_in_stanza = true
    edit stanza = stanzas[stanzas.size - 1]
    length = wanted.at(stanza.size)
    stanza.push(Line { number: index + 1, length, finding: scan.check(line, length) })
  }

  find_rhymes(edit stanzas, accent)
  Poem { stanzas }
}

// Rhymes carry across stanzas, as they do in a sonnet.
fn find_rhymes(edit stanzas: List<List<Line>>, accent: Accent) {
  last_words = stanzas.flat_map(stanza => stanza.map(line => line.finding.last_word))
  rhymes = rhyme.roles(last_words.map(word => word.map(known => rhyme.full_sound(known, accent))))
  assonances = rhyme.roles(last_words.map(word => word.map(known => rhyme.assonance(known))))
  var at = 0
  for edit stanza in stanzas {
    for edit line in stanza {
      line.rhyme = rhymes[at]
      line.assonance = assonances[at]
      at += 1
    }
  }
}
