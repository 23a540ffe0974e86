// Checks a whole poem, stanza by stanza.
part proofs/poem

import unicode
import ./lengths { Lengths, Measure }
import ./rhyme { Accent, Role }
import ./scan { Style }
import ./spelling { SpelledWord }
import ./words

pub data CheckedLine {
  number: Int,       // in the file, from 1
  measure: Measure,  // that it should have
  finding: scan.Finding,
  rhyme: Role = :unknown,
  assonance: Role = :unknown,
}

pub fn CheckedLine.fits(self) -> Bool { @finding.verdict is :fits(_, _) | :fits_in_halves(_) }

pub type Poem { pub readonly stanzas: List<List<CheckedLine>> }
  claim all_lines(@stanzas).size <= Size.max_items()  // so counting them can't overflow

pub fn Poem.line_count(self) -> Int {
  claim result == all_lines(@stanzas).size

  var count = 0
  for stanza in @stanzas { count += stanza.size }

  count
}

pub fn Poem.fit_count(self) -> Int {
  claim result
    == all_lines(@stanzas).count(line => line.finding.verdict is :fits(_, _) | :fits_in_halves(_))

  var count = 0
  for stanza in @stanzas { count += stanza.count(line => line.fits()) }

  count
}

// A word processor's manual line break is a vertical tab or U+2028, and some files have only CR.
fn is_line_end(c: Char) -> Bool { c is '\n'..='\r' | '\u{85}' | '\u{2028}' | '\u{2029}' }

const page_break = ascii_set("\u{c}")
const page_break_or_cr = ascii_set("\u{c}\r")

// A page break or a spare CR beside an LF is part of that line end, so it parts no stanza.
fn lines_of(text: Str) -> List<Str> {
  var lines = List<Str>()
  for line in text.lines() {
    trimmed = line.trim_start_chars(page_break).trim_end_chars(page_break_or_cr)
    lines.append(unicode.split_where(trimmed, c => is_line_end(c)))
  }

  lines
}

fn is_verse(line: Str) -> Bool { not words.is_remark(line) and not words.is_blank(line) }

spec fn all_lines(stanzas: [List<CheckedLine>]) -> [CheckedLine] {
  stanzas.flat_map(stanza => stanza)
}

fn full_sound(word: SpelledWord?, accent: Accent) -> Text? { rhyme.full_sound(try word, accent) }

fn assonance(word: SpelledWord?) -> Text? { rhyme.assonance(try word) }

// Over the whole poem, each line has the roles that its own last word gives it.
spec fn has_rhymes(lines: [CheckedLine], accent: Accent) -> Bool {
  last_words = lines.map(line => line.finding.last_word)
  rhyme.are_roles_for(
    lines.map(line => line.rhyme),
    last_words.map(word => full_sound(word, accent)),
  )
    and rhyme.are_roles_for(
      lines.map(line => line.assonance),
      last_words.map(word => assonance(word)),
    )
}

// The finding is that of the text which the line's number names.
spec fn is_checked(line: CheckedLine, texts: [Str], style: Style) -> Bool {
  1 <= line.number <= texts.size
    and line.finding == scan.check(texts[line.number - 1], line.measure, style)
}

// They're the lines of verse among the first `count` texts, each once and in order.
spec fn are_verses_of(lines: [CheckedLine], texts: [Str], count: Int, style: Style) -> Bool {
  count <= texts.size
    and every at, line in lines {
      line.number <= count
        and is_checked(line, texts, style)
        and is_verse(texts[line.number - 1])
        and (at == 0 or lines[at - 1].number < line.number)
    }
    and every index in 0..count {
      not is_verse(texts[index]) or any line in lines { line.number == index + 1 }
    }
}

spec fn have_lengths(stanzas: [List<CheckedLine>], wanted: Lengths) -> Bool {
  every stanza in stanzas {
    every position, line in stanza { line.measure == wanted.at(position) }
  }
}

pub fn check(text: Str, wanted: Lengths, accent: Accent, style: Style) -> Poem {
  claim are_verses_of(all_lines(result.stanzas), lines_of(text), lines_of(text).size, style)
  claim have_lengths(result.stanzas, wanted)
  claim has_rhymes(all_lines(result.stanzas), accent)

  var stanzas = List<List<CheckedLine>>(), is_in_stanza = false
  texts = lines_of(text)
  for index, line in texts {
    invariant are_verses_of(all_lines(stanzas), texts, index, style)
      and have_lengths(stanzas, wanted)
    invariant all_lines(stanzas).size <= index

    if not is_verse(line) {
      is_in_stanza = false
      continue
    }

    spec before = all_lines(stanzas)
    if not is_in_stanza { stanzas.push([]) }
    is_in_stanza = true
    edit stanza = stanzas[stanzas.size - 1]
    measure = wanted.at(stanza.size)
    checked = CheckedLine { number: index + 1, measure, finding: scan.check(line, measure, style) }

    spec added = checked
    stanza.push(checked)
    prove all_lines(stanzas) == before + [added]
  }

  find_rhymes(edit stanzas, accent)
  Poem { stanzas }
}

// Rhymes carry across stanzas, as they do in a sonnet.
fn find_rhymes(edit stanzas: List<List<CheckedLine>>, accent: Accent) {
  claim has_rhymes(all_lines(stanzas), accent)
  claim differ_only_in_roles(all_lines(stanzas), all_lines(old stanzas))
  claim stanzas.size == (old stanzas).size
    and every index, stanza in stanzas { differ_only_in_roles(stanza, (old stanzas)[index]) }

  last_words = stanzas.flat_map(stanza => stanza.map(line => line.finding.last_word))
  proof last_words_in_order(stanzas)
  rhymes = rhyme.roles(last_words.map(word => full_sound(word, accent)))
  assonances = rhyme.roles(last_words.map(word => assonance(word)))
  var first = 0
  for index in 0..stanzas.size {
    invariant stanzas.size == (old stanzas).size
      and identical(stanzas[index..], (old stanzas)[index..])
    invariant first == all_lines(stanzas[..index]).size
    invariant have_roles(
      all_lines(stanzas[..index]),
      all_lines((old stanzas)[..index]),
      rhymes,
      assonances,
    )
    invariant every done in 0..index { differ_only_in_roles(stanzas[done], (old stanzas)[done]) }

    end = first + stanzas[index].size
    give_roles(edit stanzas[index], rhymes[first..end], assonances[first..end])
    first = end
  }

  spec given = all_lines(stanzas)
  prove given.map(line => line.rhyme) == rhymes
  prove given.map(line => line.assonance) == assonances
  prove given.map(line => line.finding.last_word) == last_words
}

fn give_roles(edit stanza: List<CheckedLine>, rhymes: [Role], assonances: [Role]) {
  require stanza.size == rhymes.size == assonances.size
  claim have_roles(stanza, old stanza, rhymes, assonances)

  for at, edit line in stanza {
    line.rhyme = rhymes[at]
    line.assonance = assonances[at]
  }
}
