// Tells which words aren't said as they're spelled, so that the poet has to write them out.
import unicode
import ./words { WrittenWord }

// How a decimal digit is written, with the letters for one, five and ten of its place.
spec fn roman_digit(digit: Int, one: Char, five: Char, ten: Char) -> [Char] {
  match digit {
    1 => [one]
    2 => [one, one]
    3 => [one, one, one]
    4 => [one, five]
    5 => [five]
    6 => [five, one]
    7 => [five, one, one]
    8 => [five, one, one, one]
    9 => [one, ten]
    else => []
  }
}

// The standard form of a number from 1 to 3999. No thousand needs a letter for five or ten.
spec fn roman(number: Int) -> [Char] {
  roman_digit(number / 1000, 'M', '?', '?')
    + roman_digit(number / 100 % 10, 'C', 'D', 'M')
    + roman_digit(number / 10 % 10, 'X', 'L', 'C')
    + roman_digit(number % 10, 'I', 'V', 'X')
}

spec fn is_standard_form(letters: [Char]) -> Bool {
  opaque

  any number in 1..4000 { letters == roman(number) }
}

// MI and DI are always words, and so is VI in a line that has no small letter.
pub spec fn stands_for_number(letters: [Char], line: [WrittenWord]) -> Bool {
  is_standard_form(letters)
    and letters != ['M', 'I']
    and letters != ['D', 'I']
    and (letters != ['V', 'I'] or any word in line { word.letters.any(c => unicode.is_lower(c)) })
}

pub fn has_small_letter(line: [WrittenWord]) -> Bool {
  line.any(word => word.letters.any(c => unicode.is_lower(c)))
}

pub fn is_numeral(letters: [Char], line_has_small_letter: Bool) -> Bool {
  if read_roman(letters) is none { return false }
  match letters {
    ['M', 'I'] | ['D', 'I'] => false
    ['V', 'I'] => line_has_small_letter
    else => true
  }
}

// Returns none unless the letters are the standard form of a number.
fn read_roman(letters: [Char]) -> Int? {
  claim if result is some(number) { 1 <= number < 4000 and letters == roman(number) }
  claim (result is not none) == is_standard_form(letters)

  if letters.first() is not some('M' | 'D' | 'C' | 'L' | 'X' | 'V' | 'I') { return none }
  (thousands, after_thousands) = read_ones(letters, 'M')
  (hundreds, after_hundreds) = read_digit(after_thousands, 'C', 'D', 'M')
  (tens, after_tens) = read_digit(after_hundreds, 'X', 'L', 'C')
  (units, rest) = read_digit(after_tens, 'I', 'V', 'X')
  prove every number in 1..4000 {
    if letters == roman(number) { rest.is_empty() }
  } by {
    spec last = roman_digit(number % 10, 'I', 'V', 'X')
    spec last_two = roman_digit(number / 10 % 10, 'X', 'L', 'C') + last
    spec last_three = roman_digit(number / 100 % 10, 'C', 'D', 'M') + last_two
    prove if letters == roman(number) { after_thousands == last_three }
    prove if letters == roman(number) { after_hundreds == last_two }
    prove if letters == roman(number) { after_tens == last }
  }

  if not rest.is_empty() { return none }
  thousands * 1000 + hundreds * 100 + tens * 10 + units
}

// Returns the longest digit that the letters begin with, which may be 0, and the letters after it.
fn read_digit(letters: [Char], one: Char, five: Char, ten: Char) -> (Int, [Char]) {
  proved require one != five and five != ten and ten != one
  claim 0 <= result.0 <= 9 and letters == roman_digit(result.0, one, five, ten) + result.1
  claim every digit in 0..10 {
    spec written = roman_digit(digit, one, five, ten)
    if written.is_prefix_of(letters)
        and not (letters.get(written.size) is some(next) and [one, five, ten].has(next)) {
      result.0 == digit
    }
  }

  if letters.strip_prefix([one, five]) is some(rest) { return (4, rest) }
  if letters.strip_prefix([one, ten]) is some(rest) { return (9, rest) }
  after_five = letters.strip_prefix([five]) else return read_ones(letters, one)
  (ones, rest) = read_ones(after_five, one)
  (5 + ones, rest)
}

// A letter is repeated at most three times.
fn read_ones(letters: [Char], one: Char) -> (Int, [Char]) {
  count = letters.common_prefix([one, one, one]).size
  (count, letters[count..])
}

// In small letters. Those that have no vowel, such as Sr, needn't be listed.
const abbreviations = """
  ntro ntra sra sres srta sto sta stmo stma smo sma hdad hno hna dña dra
  avda pza ud rvdo rvdmo excmo excma ilmo ilma fco etc
  """.words()
  .map(word => word.char_list())

// The letters are small ones, and may have an s added.
pub spec fn stands_for_longer_word(letters: [Char]) -> Bool {
  any listed in abbreviations { letters == listed or letters == listed + ['s'] }
}

pub fn is_abbreviation(letters: [Char]) -> Bool {
  claim result == stands_for_longer_word(letters)

  // No abbreviation has a vowel for its second letter, which spares most words the search.
  if letters.get(1) is none | some('a' | 'e' | 'i' | 'o' | 'u') { return false }
  abbreviations.has(letters)
    or letters.strip_suffix(['s']) is some(stem) and abbreviations.has(stem)
}
