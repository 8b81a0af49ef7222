fn band(name: Str, min_score: Points) -> Band { Band { name, min_score } }

test "a band starts at exactly its min_score" {
  bands: Bands = [band("cold", 0), band("warm", 20), band("hot", 60)]
  expect [0, 19, 20, 59, 60, 5000].map(score => level_of(bands, score)) == [0, 0, 1, 1, 2, 2]
}

test "bands that would leave a score without one clear band are refused" {
  expect Bands.of([band("cold", 0)]) is none
  expect Bands.of([band("cold", 1), band("hot", 60)]) is none
  expect Bands.of([band("cold", 0), band("hot", 60), band("warm", 20)]) is none
  expect Bands.of([band("cold", 0), band("warm", 20), band("hot", 20)]) is none
  expect Bands.of([band("cold", 0), band("cold", 20)]) is none
}

table Word | plain: Str | shouted: Str {
  blank    | ""         | ""
  cold     | "cold"     | "Cold"
  ice_cold | "ice cold" | "ICE COLD"
  tepid    | "tiède"    | "TIÈDE"
}

table Padding | text: Str {
  bare        | ""
  space       | " "
  tab         | "\t"
  no_break    | "\u{a0}"
}

data Name { word: Word, is_shouted: Bool, before: Padding, after: Padding }

fn Name.typed(self) -> Text {
  "{@before.text}{if @is_shouted { @word.shouted } else { @word.plain }}{@after.text}"
}

test "bands are accepted just if each has a word of its own" (
  first: Name,
  second: Name,
  others: List<Name>,
) {
  names = [first, second] + others
  bands = List.filled_by(names.size, at => band(names[at].typed(), at))
  is_clear =
    names.all(name => name.word != :blank and names.count(other => other.word == name.word) == 1)
  expect (Bands.of(bands) is not none) == is_clear
}
