// Tells which words aren't said as they're spelled, so that the poet has to write them out.
import unicode
import ./words { Word }

// How a decimal digit is written, with the letters for one, five and ten of its place.
spec fn roman_digit(digit: Int, one: Char, five: Char, ten: Char) -> [Char] {
  match digit {
    1 => [one]
    2 => [one, one]
    3 => [one, one, one]
    4 => [one, five]
    5 => [five]
    6 => [five, one]
    7 => [five, one, one]
    8 => [five, one, one, one]
    9 => [one, ten]
    else => []
  }
}

// The standard form of a number from 1 to 3999. No thousand needs a letter for five or ten.
spec fn roman(number: Int) -> [Char] {
  roman_digit(number / 1000, 'M', '?', '?')
    + roman_digit(number / 100 % 10, 'C', 'D', 'M')
    + roman_digit(number / 10 % 10, 'X', 'L', 'C')
    + roman_digit(number % 10, 'I', 'V', 'X')
}

// MI and DI are always words, and so is VI in a line that has no small letter.
pub spec fn stands_for_number(letters: [Char], line: [Word]) -> Bool {
  (any number in 1..4000 { letters == roman(number) })
    and letters != ['M', 'I']
    and letters != ['D', 'I']
    and (letters != ['V', 'I'] or any word in line { word.letters.any(c => unicode.is_lower(c)) })
}
