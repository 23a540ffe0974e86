import random
import ./phrases
import ./readings { meetings }
import ./verse { Verse }

test "a hiatus is milder beside a stress or a pause" {
  expect meetings("mi alma") == [:free(:hiatus_before_last_stress)]
  expect meetings("dulce, amable") == [:free(:hiatus_at_punctuation)]
  expect meetings("mi alma pura") == [:free(:hiatus_before_stress)]
  expect meetings("está aquí") == [:free(:hiatus_after_stress)]
  expect meetings(each("mi amor", "sube a la mar", "que en paz")) == [:free(:unstressed_hiatus)]
}

test "small words lend a hiatus no stress" {
  before = each(
    "a",
    "de",
    "e",
    "la",
    "le",
    "lo",
    "me",
    "mi",
    "ni",
    "o",
    "que",
    "se",
    "si",
    "su",
    "te",
    "tu",
    "u",
  )
  expect meetings("{before} amar") == [:free(:unstressed_hiatus)]
}

test "nor do small words that begin with a vowel" {
  after = each(
    "a",
    "al",
    "ante",
    "aunque",
    "e",
    "el",
    "en",
    "entre",
    "hacia",
    "hasta",
    "o",
    "os",
    "u",
    "y",
  )
  expect meetings("sube {after} Dios")[0] == :free(:unstressed_hiatus)
}

test "a license inside a word depends on its vowels and its stress" {
  expect meetings(each("suave", "ruido", "glorioso")) == [:free(:usual_diaeresis)]
  expect meetings(each("cielo", "aire", "Dios", "gloria")) == [:free(:harsh_diaeresis)]
  expect meetings("leopardo") == [:free(:unstressed_synaeresis)]
  expect meetings(each("poeta", "ahora", "caos")) == [:free(:stressed_synaeresis)]
  expect meetings(each("día", "país")) == [:free(:harsh_synaeresis)]
  expect meetings("mi hueso")[0] == :free(:glide_join)
}

// Ways to begin a stressed diphthong, by what it weighs to part them from an a, an i or an o.
const easily_parted = "su ru du ju chu cru glu clu ci gi qui gui vi".words().list()
const hardly_parted = "cu gu qu gü qü CU Gu".words().list()

test "a diaeresis is usual or harsh by how the diphthong begins, wherever it is in the word" {
  start = each(easily_parted + hardly_parted)
  vowel = each("a", "á", "o", "i", "í")
  word = "{each("", "a", "lin", "des")}{start}{vowel}{each("ta", "ndo", "damente")}"

  // A word has no such place if its u is silent (guita), or is the poet's diaeresis (güata).
  for gap in Verse.read(word).open.gaps {
    if gap is :free(license) and license.is_diaeresis() {
      expect license == if easily_parted.has(start) { :usual_diaeresis } else { :harsh_diaeresis }
    }
  }
}

test "a license is weighed by the stresses that the line has for its beats" (seed: u64) {
  var rng = random.new(seed)
  text = phrases.generate(edit rng, 1 + rng.below(8)).text()
  verse = phrases.read_drawn(text) else return
  is_stressed = stresses.in_line(verse.spelled)
  for at, gap in verse.open.gaps {
    :free(license) = gap else continue
    (before, after) = (is_stressed[at], is_stressed[at + 1])
    match license {
      :hiatus_before_last_stress => expect at + 1 == verse.walled.stress
      :hiatus_before_stress | :usual_diaeresis => expect after
      :hiatus_after_stress => expect before and not after
      :unstressed_hiatus | :unstressed_synaeresis => expect not before and not after
      :stressed_synaeresis | :harsh_synaeresis => expect before or after
      else => {}
    }
  }
}

test "a place before -mente weighs what it would in that part alone" {
  start = each("", "s", "gl", "cas", "h")
  first = each("a", "e", "i", "o", "u", "í", "é")
  second = each("a", "e", "i", "o", "u", "í", "á", "ha")
  part = "{start}{first}{second}{each("", "l", "s", "ve", "tica")}"
  expect Verse.read("{part}mente").open.gaps.starts_with(Verse.read(part).open.gaps)
}
