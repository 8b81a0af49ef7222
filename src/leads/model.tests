// Tries a Book on generated playbooks and activity, against a slow model that shares none of its
// code, and against the harms that must never happen.
import time { Date }
import ./assessment { Assessment }
import ./bands { Band }
import ./book { Book }
import ./fade { Step }
import ./playbook { Action, FastTrack, Playbook, Reward }
import ./profile { Profile }
import ./scoring { Contribution, Repeats, Roles }

type Few = Int where 0 <= it <= 3
type Day = Int where 0 <= it <= 12
type Length = Int where 1 <= it <= 8
type Score = Int where 0 <= it <= 60
type Share = Int where 0 <= it <= 100

// A reward keeps the higher share for 1 to 4 days, and then the lower one for as many more.
data Rule { points: Score, cap: Few, shares: (Share, Share), lengths: (Few, Few) }

// `level` is the position of a band.
data Track { level: Few, days: Length }

// Bands start at 0, and then at each of the gaps plus one above the last.
data Setup {
  rules: [Rule; 2],
  tracks: [Track?; 2],
  role_rule: Rule?,
  gaps: (Day, Day, Score),
  fit: Score,
}

table Person | company: Str | role: Str {
  ann        | "Acme"       | "finance"
  amy        | "Acme"       | "finance"
  al         | "Acme"       | "design"
  abe        | "Acme"       | "legal"
  ada        | "Acme"       | "sales"
  art        | "Acme"       | ""
  bo         | "Birch"      | "support"
}

type Kind = call | visit
data Deed { day: Day, person: Person, kind: Kind }

const band_names: List<Text> = ["cold", "cool", "warm", "hot"]

// By this day, everything has faded.
const end_day = 21

fn Setup.thresholds(self) -> List<Int> {
  (first, second, third) = @gaps
  [0, first + 1, first + second + 2, first + second + third + 3]
}

fn Rule.reward(self) -> Reward {
  fade = [
    Step { under_days: @lengths.0 + 1, percent: max(@shares.0, @shares.1) },
    Step { under_days: @lengths.0 + @lengths.1 + 2, percent: min(@shares.0, @shares.1) },
  ]
  Reward { points: @points, fade: copy fade[..], max_count: if @cap == 0 { none } else { @cap } }
}

fn date(day: Int) -> Date { Date.from_day_number(20_000 + day) }

fn book_of(setup: Setup, deeds: [Deed]) -> Book {
  var book = Book.new(Playbook {
    bands: List.filled_by(4, i => Band { name: band_names[i], min_score: setup.thresholds()[i] }),
    profile: Profile { base: setup.fit * 3, criteria: [] },
    actions: Kind.all.map(kind => Action {
      name: kind.name,
      reward: setup.rules[Int(kind)].reward(),
      fast_track: setup.tracks[Int(kind)].map(track => FastTrack {
        band: band_names[track.level].upper_ascii(),
        days: track.days,
      }),
    }),
    extra_roles: setup.role_rule.map(rule => rule.reward()),
  })

  for company in ["Acme", "Birch"] { book.add_company(company, []) }
  for person in Person.all {
    book.add_contact("{person.name}@mail.example", person.company, person.role)
  }

  for deed in deeds {
    book.record(date(deed.day), "{deed.person.name}@mail.example", deed.kind.name)
  }

  book
}

fn acme(setup: Setup, deeds: [Deed], day: Int) -> Assessment {
  book_of(setup, deeds).lead("Acme", date(day)).assessment
}

fn model_share(rule: Rule, age: Int) -> Int {
  if age <= rule.lengths.0 {
    max(rule.shares.0, rule.shares.1)
  } else if age <= rule.lengths.0 + rule.lengths.1 + 1 {
    min(rule.shares.0, rule.shares.1)
  } else {
    0
  }
}

// The model keeps the most valuable repeats, where the code keeps the newest.
fn model_counted(rule: Rule, ages: [Int]) -> List<Int> {
  shares = ages.map(age => model_share(rule, age)).filter(share => share > 0)
  if rule.cap == 0 { shares } else { copy shares.sorted().last_items(rule.cap) }
}

fn model_points(rule: Rule, ages: [Int]) -> Int {
  model_counted(rule, ages).sum(share => share * rule.points) / 100
}

fn model_action(rule: Rule, name: Str, ages: [Int], day: Int) -> Contribution? {
  latest = date(day - try ages.min())
  counted = model_counted(rule, ages).size
  over_cap = ages.count(age => model_share(rule, age) > 0) - counted
  Contribution {
    reason: :action(Repeats { name, counted, over_cap, latest }),
    points: model_points(rule, ages),
  }
}

fn model_roles(setup: Setup, own: [Deed], day: Int) -> Contribution? {
  rule = try setup.role_rule
  keen = own.filter(deed => setup.rules[Int(deed.kind)].points > 0)
  var roles = List<(Int, Text)>()
  for role in ["finance", "design", "legal", "sales"] {
    ages = keen.filter(deed => deed.person.role == role).map(deed => day - deed.day)
    if ages.min() is some(age) and model_share(rule, age) > 0 { roles.push((age, role)) }
  }

  if roles.is_empty() { return none }
  roles.sort()
  Contribution {
    reason: :roles(Roles { names: roles.map(role => role.1) }),
    points: model_points(rule, roles[1..].map(role => role.0)),
  }
}

// Returns the start of the band of each activity's fast track that's in force.
fn model_targets(setup: Setup, deeds: [Deed], day: Int) -> List<Int> {
  deeds.filter_map(deed => {
    track = try setup.tracks[Int(deed.kind)]
    is_in_force = deed.person.company == "Acme" and deed.day <= day < deed.day + track.days
    if is_in_force { setup.thresholds()[track.level] } else { none }
  })
}

// Returns what each action, the roles and the fast track earn, in that order.
fn model_parts(setup: Setup, deeds: [Deed], day: Int) -> List<Contribution> {
  own = deeds.filter(deed => deed.person.company == "Acme" and deed.day <= day)
  var parts = Kind.all.filter_map(kind => {
    ages = own.filter(deed => deed.kind == kind).map(deed => day - deed.day)
    model_action(setup.rules[Int(kind)], kind.name, ages, day)
  })

  if model_roles(setup, own, day) is some(part) { parts.push(part) }
  if model_targets(setup, deeds, day).max() is some(target) {
    parts.push(Contribution {
      reason: :fast_track,
      points: target - parts.sum(part => part.points),
    })
  }

  parts.filter(part => part.points > 0)
}

fn model_score(setup: Setup, deeds: [Deed], day: Int) -> Int {
  min(model_parts(setup, deeds, day).sum(part => part.points), setup.fit * 3)
}

fn model_band(setup: Setup, deeds: [Deed], day: Int) -> Text {
  band_names[setup.thresholds().count(start => start <= model_score(setup, deeds, day)) - 1]
}

test "the score, band and reasons are the model's" (setup: Setup, deeds: List<Deed>, today: Day) {
  result = acme(setup, deeds, today)
  var parts = model_parts(setup, deeds, today).sorted_by(part => -part.points)
  expect result.score == model_score(setup, deeds, today)
  expect result.interest == parts.sum(part => part.points)
  expect result.band == model_band(setup, deeds, today)
  expect result.strongest_reasons(3) == parts.first_items(3)

  if result.interest > result.score {
    parts.push(Contribution { reason: :fit_ceiling, points: result.score - result.interest })
  }

  expect result.contributions == parts
}

test "the forecast is what waiting day by day finds" (setup: Setup, deeds: List<Deed>, today: Day) {
  past = deeds.filter(deed => deed.day <= today)
  coming = List.filled_by(end_day - today, wait => model_band(setup, past, today + wait))
  decline = acme(setup, deeds, today).decline else {
    expect coming.all(band => band == "cold")
    return
  }

  drop = coming.find_where(band => band != coming[0]) else panic("everything fades")
  cold = coming.find_where(band => band == "cold") else panic("everything fades")
  expect decline.drops_on == date(today + drop) and decline.drops_to == coming[drop]
  expect decline.cold_on == date(today + cold)
}

test "doing more never lowers a score" (setup: Setup, deeds: List<Deed>, more: Deed, today: Day) {
  expect acme(setup, deeds + [more], today).score >= acme(setup, deeds, today).score
}

test "the order of activity doesn't matter" (setup: Setup, deeds: List<Deed>, today: Day) {
  expect book_of(setup, deeds.reversed()).rank(date(today))
    == book_of(setup, deeds).rank(date(today))
}

test "fast tracks never add up, and change nothing unless one is in force" (
  setup: Setup,
  deeds: List<Deed>,
  today: Day,
) {
  // Nearly every long list has a fast track in force, so each start of it is tried.
  for size in 0..=deeds.size {
    tracked = acme(setup, deeds[..size], today)
    plain = acme(Setup { ..setup, tracks: [none, none] }, deeds[..size], today)
    match model_targets(setup, deeds[..size], today).max() {
      some(highest) => expect plain.interest <= tracked.interest <= max(plain.interest, highest)
      none => expect tracked == plain
    }
  }
}
