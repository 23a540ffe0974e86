// The lengths that a stanza's lines should have, such as 8, or 7,5 for a seguidilla.
import ./meter { Length }

pub type Lengths { cycle: List<Length> } where cycle.size > 0

// `position` counts from 0 in each stanza. A stanza that's longer than the list goes round again.
pub fn Lengths.at(self, position: Size) -> Length { @cycle[position % @cycle.size] }

pub fn parse(text: Str) -> Lengths? {
  var cycle = List<Length>()
  for part in text.split(',') { cycle.push(try Length.of(try part.trim().parse_digits(10))) }
  Lengths { cycle }
}

pub Lengths is Shown {
  fn text(self) -> Text { @cycle.map(length => "{length}").join(",") }
}

pub Lengths is FromText {
  misfit = "has to be a number from 1 up, or a list of them such as 7,5"

  fn read(text: Str) -> Lengths? { parse(text) }
}

expect parse("7, 5")?.cycle == some([7, 5])
expect parse(each("", "0", "-8", "7,", "7;5", "ocho", "99999999999999999999")) is none
