fn ideal() -> Profile {
  Profile {
    base: 10,
    criteria: [
      Criterion { attribute: "industry", one_of: ["Software", "Énergie"], points: 50 },
      Criterion { attribute: "industry", one_of: ["Competitor"], points: -100 },
      Criterion { attribute: "employees", at_least: 50, at_most: 500, points: 30 },
      Criterion { attribute: "employees", at_least: 501, points: 5 },
    ],
  }
}

fn fit_of(industry: Str, employees: Str) -> Fit {
  ideal().fit([("Industry", industry), ("employees", employees)])
}

test "the fit is the base and the points of each criterion that's met" {
  fit = fit_of("Software", "200")
  expect fit.points == 90
  expect fit.matches == [
    Match { attribute: "industry", value: "Software", points: 50 },
    Match { attribute: "employees", value: "200", points: 30 },
  ]
}

test "a range includes both of its ends" {
  expect ["49", "50", "500", "501"].map(size => fit_of("", size).points) == [10, 40, 40, 15]
}

test "words match whatever their case and the spaces around them" {
  expect fit_of(" éNERGIE ", " 50 ").points == 90
}

test "a blank value meets nothing" { expect fit_of("", " ").matches.is_empty() }

test "the fit is never below zero" { expect fit_of("Competitor", "200").points == 0 }

test "an attribute that's left out or isn't a number is refused" {
  expect ideal().fit([("industry", "Software")]) fails :missing("employees")
  expect fit_of("Software", "50-100") fails :not_a_number("employees", "50-100")
}

test "an attribute with two values is refused" {
  attributes: List<(Text, Text)> = [("industry", "Competitor"), ("Industry", "Software")]
  expect ideal().fit(attributes) fails :conflicting("industry")
}

type Word = red | green | blue
type Number = Int where -3 <= it <= 3
type Asked = words(Word, Word) | at_least(Number) | at_most(Number) | between(Number, Number)

fn Asked.criterion(self, points: SignedPoints) -> Criterion {
  match self {
    :words(a, b) => Criterion {
      attribute: "Color",
      one_of: [a.name, " {b.name.upper_ascii()}"],
      points,
    }
    :at_least(low) => Criterion { attribute: "growth", at_least: low, points }
    :at_most(high) => Criterion { attribute: "growth", at_most: high, points }
    :between(a, b) => Criterion {
      attribute: "growth",
      at_least: min(a, b),
      at_most: max(a, b),
      points,
    }
  }
}

fn Asked.is_met(self, color: Word?, growth: Number?) -> Bool {
  match self {
    :words(a, b) => color == a or color == b
    :at_least(low) => growth is some(n) and n >= low
    :at_most(high) => growth is some(n) and n <= high
    :between(a, b) => growth is some(n) and (n - a) * (n - b) <= 0
  }
}

// Criteria overlap here, and numbers go below zero.
test "every criterion that's met counts, and no other" (
  base: Points,
  wishes: List<(Asked, SignedPoints)>,
  color: Word?,
  growth: Number?,
) {
  profile = Profile { base, criteria: wishes.map(((asked, points)) => asked.criterion(points)) }
  fit = profile.fit([("color", color?.name else ""), ("Growth", growth.map(n => " {n}") else "")])
  earned = wishes.filter(wish => wish.0.is_met(color, growth)).map(wish => wish.1)
  expect fit.matches.map(met => met.points) == earned
  expect fit.base == base and fit.points == max(0, base + earned.sum())
}

table Column | text: Str {
  color      | "color"
  shouted    | " COLOR"
  not_asked  | "notes"
}

test "a fit never rests on a guess between values" (given: List<(Column, Word)>) {
  profile = Profile { criteria: [Asked.words(:red, :green).criterion(10)] }
  colors = given.filter(pair => pair.0 != :not_asked).map(pair => pair.1)
  is_clear = not colors.is_empty() and colors.all(color => color == colors[0])
  attributes: List<(Text, Text)> = given.map(((column, word)) => (column.text, word.name))
  fit = profile.fit(attributes) catch _ {
    expect not is_clear
    return
  }

  expect is_clear
  expect fit.points == if colors[0] == :blue { 0 } else { 10 }
}
