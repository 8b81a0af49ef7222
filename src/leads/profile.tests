fn ideal() -> Profile {
  Profile {
    base: 10,
    criteria: [
      Criterion { attribute: "industry", one_of: ["Software", "Énergie"], points: 50 },
      Criterion { attribute: "industry", one_of: ["Competitor"], points: -100 },
      Criterion { attribute: "employees", at_least: 50, at_most: 500, points: 30 },
      Criterion { attribute: "employees", at_least: 501, points: 5 },
    ],
  }
}

fn fit_of(industry: Str, employees: Str) -> Fit {
  ideal().fit([("Industry", industry), ("employees", employees)])
}

test "the fit is the base and the points of each criterion that's met" {
  fit = fit_of("Software", "200")
  expect fit.points == 90
  expect fit.matches == [
    Match { attribute: "industry", value: "Software", points: 50 },
    Match { attribute: "employees", value: "200", points: 30 },
  ]
}

test "a range includes both of its ends" {
  expect ["49", "50", "500", "501"].map(size => fit_of("", size).points) == [10, 40, 40, 15]
}

test "words match whatever their case and the spaces around them" {
  expect fit_of(" éNERGIE ", " 50 ").points == 90
}

test "a blank value meets nothing" { expect fit_of("", " ").matches.is_empty() }

test "the fit is never below zero" { expect fit_of("Competitor", "200").points == 0 }

test "an attribute that's left out or isn't a number is refused" {
  expect ideal().fit([("industry", "Software")]) fails :missing("employees")
  expect fit_of("Software", "50-100") fails :not_a_number("employees", "50-100")
}
