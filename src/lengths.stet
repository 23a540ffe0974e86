// The lengths that a stanza's lines should have, such as 8, 7,5 for a seguidilla, or 7+7 for
// alexandrines.
import ./beats
import ./halves { Halves }
import ./meter { Length }

// What one line is checked for.
pub type Measure = whole(Length) | halves(Halves) | with_beats

pub fn Measure.total(self) -> i128 {
  match self {
    :whole(length) => length
    :halves(wanted) => i128(wanted.first) + wanted.second
    :with_beats => beats.length
  }
}

pub Measure is Shown {
  fn text(self) -> Text {
    match self {
      :whole(length) => "{length}"
      :halves(wanted) => "{wanted}"
      :with_beats => "{beats.length}"
    }
  }
}

pub type Lengths { cycle: List<Measure> } where cycle.size > 0

// `position` counts from 0 in each stanza. A stanza that's longer than the list goes round again.
pub fn Lengths.at(self, position: Size) -> Measure { @cycle[position % @cycle.size] }

// Asks for beats too in each whole line of eleven.
pub fn Lengths.with_rhythm(self) -> Lengths {
  cycle = @cycle.map(measure => if measure == :whole(beats.length) {
    Measure.with_beats
  } else {
    measure
  })

  Lengths { cycle }
}

fn parse_length(text: Str) -> Length? { Length.of(try text.trim().parse_digits(10)) }

fn parse_measure(text: Str) -> Measure? {
  (first, some(second)) = text.cut('+') else return :whole(try parse_length(text))
  :halves(Halves { first: try parse_length(first), second: try parse_length(second) })
}

pub fn parse(text: Str) -> Lengths? {
  var cycle = List<Measure>()
  for part in text.split(',') { cycle.push(try parse_measure(part)) }
  Lengths { cycle }
}

pub Lengths is Shown {
  fn text(self) -> Text { @cycle.map(measure => "{measure}").join(",") }
}

pub Lengths is FromText {
  misfit = "has to be a number from 1 up, two halves such as 7+7, or a list of them such as 7,5"

  fn read(text: Str) -> Lengths? { parse(text) }
}

expect parse("7, 5")?.cycle == some([:whole(7), :whole(5)])
expect parse("6 + 5,5")?.cycle == some([:halves(Halves { first: 6, second: 5 }), :whole(5)])
expect parse(each("", "0", "-8", "7,", "7;5", "ocho", "99999999999999999999")) is none
expect parse(each("+", "+7", "7+", "7++7", "7+7+7", "7+0", "0+7", "7+-7", "7+,7")) is none

expect parse("7,11,11+11,5+6")?.with_rhythm().cycle.map(measure => measure is :with_beats)
  == some([false, true, false, false])
