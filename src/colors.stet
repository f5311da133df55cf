// Brazil's color code (ABNT), which tells apart the tubes of a cable and the fibers of a tube.
import ./parts { Position }

// In the standard's order, so a color's row gives its position.
table Color | portuguese: Str {
  green     | "verde"
  yellow    | "amarelo"
  white     | "branco"
  blue      | "azul"
  red       | "vermelho"
  violet    | "violeta"
  brown     | "marrom"
  pink      | "rosa"
  black     | "preto"
  gray      | "cinza"
  orange    | "laranja"
  aqua      | "acqua"
}

pub fn name_of(position: Position) -> Str { Color.all[position - 1].name }

// Reads a color's name, in English or Portuguese.
pub fn position_of(word: Str) -> Position? {
  1 + try Color.all.find_where(color => word == color.name or word == color.portuguese)
}

expect name_of(1) == "green" and name_of(4) == "blue" and name_of(12) == "aqua"
expect position_of("vermelho") == 5 and position_of("red") == 5 and position_of("teal") is none

test "each name reads back as its position" (position: Position) {
  expect position_of(name_of(position)) == position
}

// The standard's order is written out again here, so that moving one of the table's rows is caught.
test "all twelve colors are in the standard's order, in both languages" {
  english = "green yellow white blue red violet brown pink black gray orange aqua"
  portuguese = "verde amarelo branco azul vermelho violeta marrom rosa preto cinza laranja acqua"
  for names in [english, portuguese] {
    for index, name in names.words().list() { expect position_of(name) == index + 1 }
  }

  for index, name in english.words().list() { expect name_of(index + 1) == name }
}
