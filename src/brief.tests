import random
import ./halves { Halves }
import ./lengths { Measure }
import ./phrases
import ./readings { joins, natural_length }
import ./scan { Finding }

// Pasted back, the brief reading has to be read as the full one is, and with no license.
fn expect_to_paste_back(text: Str, measure: Measure) {
  (full, short) = (scan.check(text, measure, :full), scan.check(text, measure, :brief))
  again = scan.check(short.text, measure, :full)
  expect again.verdict == full.verdict and again.notes.is_empty()
  expect joins_in(again.text) == joins_in(full.text)
}

// A full reading has a sign wherever one could matter.
fn joins_in(full: Str) -> List<Bool> { joins(Verse.read(full).walled.natural_reading()) }

fn shown(text: Str, wanted: Str) -> Text {
  measure = (lengths.parse(wanted) else panic("not a length")).at(0)
  expect_to_paste_back(text, measure)
  scan.check(text, measure, :brief).text
}

test "a mark stays if the line would be read another way without it, or wouldn't fit" {
  expect shown("te | adora mi alma", "6") == "te | adora mi alma"
  expect shown("la_hiedra del muro", "5") == "la‿hiedra del muro"
  expect shown("ya_he_amado tanto", "5") == "ya‿he‿amado tanto"
  expect shown("su·ave es mi alma", "5") == "su·ave es mi alma"
  expect shown("blanca o | azul", "5") == "blanca o | azul"
  expect shown("blanca_o azul", "5") == "blanca‿o azul"
  expect shown("te | adora mi alma || de oro", "6+2") == "te | adora mi alma || de oro"
}

test "a mark stays if the line would need a license without it" {
  expect shown("mi | alma te espera en vela", "8") == "mi | alma te espera en vela"
}

test "a mark that changes nothing is left out, like any other dot or sign" {
  expect shown("te adora mi_alma", "6") == "te | adora mi alma"
  expect shown("este | huerto,_¡oh po·eta!", "7") == "este huerto, ¡oh poeta!"
  expect shown("sub·rayar", "4") == "subrayar"
  expect shown("mi | al·ma te‿es·pe·ra‿en ve·la;", "8") == "mi | alma te espera en vela;"
}

test "a diaeresis needs no other sign" {
  expect shown("con süave mï alma", "7") == "con süave mï alma"
}

test "the poet's ~ stays, and so does a pause where no vowels meet" {
  expect shown("| el po~eta, | ¡ci~elo! |", "5") == "| el po~eta, | ¡ci~elo! |"
}

test "a parting stays if the license beside it would let it close" {
  expect shown("mi alma es blanca y alta", "8") == "mi | alma es blanca | y | alta"
  expect shown("la huida", "4") == "la | hu·ida"
}

test "a y before an unmarked glide keeps just the signs that it needs, if a license parts that" {
  expect shown("no puedo verte y huida", "8") == "no puedo verte y | hu·ida"
  expect shown("no puedo verte_y huida", "8") == "no puedo verte y | hu·ida"
  expect shown("mi casa te ve | y huida", "9") == "mi casa te ve | y | hu·ida"
}

test "a weak cut is shown as a cut, and hyphens and apostrophes as they're written" {
  expect shown("suave de ¡mi alma!", "5+3") == "su·ave de || ¡mi | alma!"
  expect shown("qu'el hispano-árabe", "5") == "qu'el hispano-árabe"
}

test "a run of vowels that's still misread gives the line a sign wherever vowels meet" {
  expect shown("mi alma ya_oh_oh_oh_amada", "5") == "mi‿alma ya‿oh‿oh‿oh‿amada"
}

test "with no marks and no licenses, a brief reading is the line itself" (seed: u64) {
  var rng = random.new(seed)
  var text = phrases.generate(edit rng, 1 + rng.below(8)).text()
  for (mark, plain) in [("_", " "), (" | ", " "), ("~", ""), ("·", "")] {
    text = text.replace(mark, plain)
  }

  expect shown(text, "{natural_length(text)}") == text
}

test "a brief reading changes only the text, has every license's sign, and pastes back" (
  seed: u64,
) {
  var rng = random.new(seed)
  text = phrases.generate(edit rng, 1 + rng.below(8)).text()
  length = natural_length(text) catch _ { 11 }
  var measures: List<Measure> = [:with_beats]
  for first in 1..length + 4 {
    measures.push(:whole(first))
    measures.push(:halves(Halves { first, second: max(length - first + rng.below(4), 1) }))
  }

  for measure in measures {
    (full, short) = (scan.check(text, measure, :full), scan.check(text, measure, :brief))
    if full.verdict is not :fits(_, _) | :fits_in_halves(_) {
      expect short == full
      continue
    }

    expect short == Finding { ..full, text: short.text }
    for sign in ["‿", " | ", "~", "·", " || "] {
      expect short.text.count(sign) >= full.notes.count(note => note.contains(sign))
    }

    expect_to_paste_back(text, measure)
  }
}
