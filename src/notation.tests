import random
import ./meter
import ./phrases
import ./readings { scanned }
import ./spelling

fn at_length(text: Str, length: meter.Length) -> Text {
  verse = Verse.read(text)
  reading = verse.walled.best_reading(length)
  expect reading.length() == length
  scanned(verse, reading)
}

test "well-known lines scan as the textbooks have them" {
  expect at_length("No me mueve, mi Dios, para quererte", 11)
    == "No me mue·ve, mi Dios, pa·ra que·rer·te"
  expect at_length("Volverán las oscuras golondrinas", 11)
    == "Vol·ve·rán las os·cu·ras go·lon·dri·nas"
  expect at_length("en tierra, en humo, en polvo, en sombra, en nada.", 11)
    == "en tie·rra,‿en hu·mo,‿en pol·vo,‿en som·bra,‿en na·da."
  expect at_length("Estos, Fabio, ¡ay dolor!, que ves ahora", 11)
    == "Es·tos, Fa·bio,‿¡ay do·lor!, que ves a·ho·ra"
  expect at_length("y tan alta vida espero", 8) == "y tan al·ta vi·da‿es·pe·ro"
  expect at_length("Era del año la estación florida", 11) == "E·ra del a·ño la‿es·ta·ción flo·ri·da"
}

test "well-known lines that need a license get the usual one" {
  expect at_length("la del que huye el mundanal ruido", 11)
    == "la del que | hu·ye‿el mun·da·nal ru·i·do; hiatus: que | huye; diaeresis: ru·ido"
  expect at_length("con su cantar suave no aprendido", 11)
    == "con su can·tar su·a·ve no‿a·pren·di·do; diaeresis: su·ave"
  expect at_length("En una noche oscura", 7) == "En u·na no·che‿os·cu·ra"
  expect at_length("porque allí llego sediento", 8) == "por·que‿a·llí lle·go se·dien·to"
  expect at_length("que habían de ver con largo apartamiento", 11)
    == "que‿ha·bí~an de ver con lar·go‿a·par·ta·mien·to; synaeresis: habí~an"
}

test "a mark holds where the program would have chosen otherwise" {
  expect at_length("te adora mi alma", 6) == "te‿a·do·ra mi | al·ma; hiatus: mi | alma"
  expect at_length("te adora mi_alma", 6) == "te | a·do·ra mi‿al·ma; hiatus: te | adora"
  expect at_length("te | adora mi alma", 6) == "te | a·do·ra mi‿al·ma"
  expect at_length("ahora el poeta", 5) == "a~ho·ra‿el po·e·ta; synaeresis: a~hora"
  expect at_length("a·hora el poeta", 5) == "a·ho·ra‿el po~e·ta; synaeresis: po~eta"
}

test "every mark is shown, even where it changes nothing" {
  expect at_length("| sub·rayar, | ¡ci~elo! |", 5) == "| sub·ra·yar, | ¡ci~e·lo! |"
}

expect at_length("mi hueso", 2) == "mi‿hue·so; forced join: mi‿hueso"
expect at_length("piedra y agua", 4) == "pie·dra | y‿a·gua"

type SmallChange = Int where -2 <= it <= 3

fn letters_of(text: Str) -> List<Char> { text.char_list().filter(c => spelling.is_letter(c)) }

// Returns what stands before each letter, and after the last.
fn signs_of(text: Str) -> List<Text> {
  var signs: List<Text> = [""]
  for c in text.chars {
    if spelling.is_letter(c) { signs.push("") } else { signs[signs.size - 1].push_char(c) }
  }

  signs
}

test "a reading keeps the letters and marks, and reads back as itself" (
  seed: u64,
  change: SmallChange,
) {
  var rng = random.new(seed)
  text = phrases.generate(edit rng, 1 + rng.below(9)).text()
  verse = phrases.read_drawn(text) else return
  reading = verse.walled.best_reading(max(verse.walled.natural_reading().length() + change, 1))
  shown = show(verse, reading)

  expect letters_of(shown) == letters_of(text)
  printed_signs = signs_of(shown)
  for at, signs in signs_of(text) {
    for (mark, printed) in [("_", "‿"), ("~", "~"), ("|", "|"), ("·", "·")] {
      if signs.contains(mark) { expect printed_signs[at].contains(printed) }
    }
  }

  again = Verse.read(shown)
  plain = again.walled.natural_reading()
  expect plain.length() == reading.length() and plain.syllables() == reading.syllables()
  expect show(again, plain) == shown
}
