// The profile of an ideal customer, and how well a company fits it.
import unicode
import ./bands { Points }

// Negative points mark a company that the team would rather not call, such as a competitor.
pub type SignedPoints = Int where -1_000_000 <= it <= 1_000_000

// A company earns the points if its attribute is one of the words, or a number in the range.
pub data Criterion {
  attribute: Text,
  one_of: List<Text> = [],
  at_least: Int? = none,
  at_most: Int? = none,
  points: SignedPoints,
}
  where one_of.is_empty() != (at_least is none and at_most is none),
    "needs either one_of, or else at_least or at_most",
    (at_least else Int.min_value()) <= (at_most else Int.max_value()), "at_least is above at_most"

pub data Profile { base: Points = 0, criteria: List<Criterion> }

// A criterion that a company met, with the value that met it.
pub data Match { attribute: Text, value: Text, points: SignedPoints }

// `points` is the highest score that the company can have.
pub data Fit { points: Int, base: Points, matches: List<Match> } where points >= 0

pub type BadAttribute =
  | missing(Text)
  | conflicting(Text)
  | not_a_number(attribute: Text, value: Text)

BadAttribute is Shown {
  fn text(self) -> Text {
    match self {
      :missing(attribute) => "the profile asks for \"{attribute}\", which isn't given"
      :conflicting(attribute) => "\"{attribute}\" is given twice, with different values"
      :not_a_number(attribute, value) => "{attribute} must be a whole number, not \"{value}\""
    }
  }
}

// `attributes` has a company's names and values, as in ("industry", "Software"). A blank value is
// unknown, and meets no criterion. One that's left out is refused, since a misspelled name would
// otherwise lower every company's ceiling unnoticed. So is one with two different values.
pub fn Profile.fit(self, attributes: [(Text, Text)]) -> Fit fails BadAttribute {
  claim if succeeds {
    result.points == max(0, @base + result.matches.sum(met => met.points))
  }

  Rubric.new(self).fit(attributes)
}

// A profile that's ready for many companies. A criterion may list thousands of words, such as
// target accounts, so each one's are kept as a set of their `name_key`s.
internal type Rubric { profile: Profile, word_keys: List<Set<Text>> }

internal fn Rubric.new(take profile: Profile) -> Rubric {
  word_keys =
    profile.criteria.map(criterion => Set.of(criterion.one_of.map(word => unicode.name_key(word))))
  Rubric { profile, word_keys }
}

internal fn Rubric.fit(self, attributes: [(Text, Text)]) -> Fit fails BadAttribute {
  values = values_by_name(attributes)
  var matches = List<Match>()
  for at, criterion in @profile.criteria {
    Criterion { attribute, points, .. } = criterion
    given = values.get(unicode.name_key(attribute)) else fail BadAttribute.missing(attribute)
    value = given else fail BadAttribute.conflicting(attribute)
    if criterion.is_met_by(value, @word_keys[at]) {
      matches.push(Match { attribute, value, points })
    }
  }

  base = @profile.base
  Fit { points: max(0, base + matches.sum(met => met.points)), base, matches }
}

// A name with different values has none, which only matters if the profile asks for it.
fn values_by_name(attributes: [(Text, Text)]) -> Map<Text, Text?> {
  var values = Map<Text, Text?>()
  for (name, value) in attributes {
    edit known = values.get_or_insert(unicode.name_key(name), unicode.trim(value))
    if known is some(first) and unicode.name_key(first) != unicode.name_key(value) { known = none }
  }

  values
}

fn Criterion.is_met_by(self, value: Str, word_keys: Set<Text>) -> Bool {
  if value.is_empty() { return false }
  if not @one_of.is_empty() { return word_keys.has(unicode.name_key(value)) }
  number = value.to_int() else fail BadAttribute.not_a_number(@attribute, value)
  (@at_least else number) <= number <= (@at_most else number)
}
