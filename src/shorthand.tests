fn numerals(line: Str) -> List<Text> {
  written = words.split(line).words
  written.filter(word => is_numeral(word.letters, has_small_letter(written))).map(word => word.text)
}

test "a numeral is a whole word in capitals, in its standard form" {
  expect numerals("I IV (MCMLIV), XI·I y MMMCMXCIX.") == ["I", "IV", "MCMLIV", "XI·I", "MMMCMXCIX"]
  expect numerals("MIL CID CIVIL IIII Vi xvi Xii IC VIV MMMMI XÍ D'I PIXI").is_empty()
}

test "MI and DI are words, and so is VI unless its line has a small letter" {
  expect numerals("MI Señor, DI que sí").is_empty()
  expect numerals(each("VI", "¡YO TE VI, SEÑOR!", "V·I PA'L RÍO")).is_empty()
  expect numerals(each("Pablo VI", "VI Y SEÑOr", "VI AL SEñOR")) == ["VI"]
  expect numerals("PABLO VII") == ["VII"]
}

// Writes a number by taking away the largest value that's left in it.
fn written_out(number: Int) -> List<Char> {
  signs = "M CM D CD C XC L XL X IX V IV I".words().list()
  var text = "", left = number
  for at, value in [1000, 900, 500, 400, 100, 90, 50, 40, 10, 9, 5, 4, 1] {
    text.add(signs[at].repeat(left / value))
    left %= value
  }

  text.char_list()
}

test "each number from 1 to 3999 is read back, and no larger one" {
  for number in 1..4000 { expect read_roman(written_out(number)) == number }
  expect read_roman(written_out(4000)) is none
}
