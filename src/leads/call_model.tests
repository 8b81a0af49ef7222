// Tries both lists on generated contacts, activity and outreach, against a slow model of "Whom to
// call today" in README.md, and against rules 3, 7, 10 and 11 in NOTES.md. The model takes only
// the leads from the library.
import random
import time { Date }
import ./bands { Band }
import ./book { Book }
import ./fade { Step }
import ./outreach { Rest }
import ./playbook { Action, FastTrack, Playbook, Reward }
import ./profile { Profile }

type Day = Int where 0 <= it <= 5
type Wait = Int where 1 <= it <= 9
type Firm = acme | birch

// These are in the order of their addresses.
table Who | domain: Firm {
  al      | :acme
  amy     | :birch
  ann     | :acme
  bo      | :acme
}

// Only the newest demo counts.
table Kind | points: Int | wakes: Bool {
  visit    | 10          | false
  demo     | 20          | true
  ping     | 0           | true
}

table Pause | days: Int {
  short     | 1
  middle    | 3
  long      | 8
}

// No company fits well enough to be scorching, but a person's own points have no ceiling.
table Heat  | min_score: Int {
  cold      | 0
  hot       | 10
  scorching | 25
}

data Track { heat: Heat, days: Wait }

type Result = rest(Pause) | call_back(Wait) | customer | opt_out

data Deed { who: Who, day: Day, kind: Kind }
data Ring { who: Who, day: Day, result: Result }

// `contacts` has the company of each of Who, if they're a contact, and `tracks` has each Kind's.
data World { contacts: [Firm?; 4], tracks: [Track?; 3], deeds: List<Deed>, rings: List<Ring> }

// By this day, everything has faded and every rest has ended.
const end_day = 16

fn date(day: Int) -> Date { Date.from_day_number(20_000 + day) }
fn Who.email(self) -> Text { "{@name}@{@domain.name}.example" }

fn book_of(world: World, has_late_contacts: Bool = false) -> Book {
  fade = [Step { under_days: 3, percent: 100 }, Step { under_days: 9, percent: 50 }]
  var book = Book.new(Playbook {
    bands: Heat.all.map(heat => Band { name: heat.name, min_score: heat.min_score }),
    profile: Profile { base: 15, criteria: [] },
    actions: Kind.all.map(kind => Action {
      name: kind.name,
      reward: Reward {
        points: kind.points,
        fade: copy fade[..],
        max_count: if kind == :demo { 1 } else { none },
      },
      wakes: kind.wakes,
      fast_track: world.tracks[Int(kind)].map(track => FastTrack {
        band: track.heat.name,
        days: track.days,
      }),
    }),
    rests: Pause.all.map(pause => Rest { outcome: pause.name, days: pause.days }),
  })

  for firm in Firm.all { book.add_company(firm.name, [], ["{firm.name}.example"]) }
  if not has_late_contacts { add_contacts(edit book, world) }
  for deed in world.deeds {
    book.record(date(deed.day), deed.who.email(), deed.kind.name)
  }

  for ring in world.rings {
    day = date(ring.day)
    email = ring.who.email().upper_ascii()
    match ring.result {
      :rest(pause) => book.record_outreach(day, email, pause.name)
      :call_back(wait) => book.record_outreach(day, email, "call back", date(ring.day + wait))
      :customer => book.record_outreach(day, email, "customer")
      :opt_out => book.record_outreach(day, email, "opt out")
    }
  }

  if has_late_contacts { add_contacts(edit book, world) }
  book
}

fn add_contacts(edit book: Book, world: World) {
  for who in Who.all {
    if world.contacts[Int(who)] is some(firm) { book.add_contact(who.email(), firm.name, who.name) }
  }
}

fn World.firm_of(self, who: Who) -> Firm { @contacts[Int(who)] else who.domain }

fn World.up_to(self, today: Int) -> World {
  World {
    contacts: @contacts,
    tracks: @tracks,
    deeds: @deeds.filter(deed => deed.day <= today),
    rings: @rings.filter(ring => ring.day <= today or ring.result == :opt_out),
  }
}

fn World.rings_at(self, firm: Firm) -> List<Ring> {
  @rings.filter(ring => @firm_of(ring.who) == firm)
}

fn World.has_opted_out(self, who: Who) -> Bool {
  @rings.any(ring => ring.who == who and ring.result == :opt_out)
}

fn World.is_customer(self, firm: Firm) -> Bool {
  @rings_at(firm).any(ring => ring.result == :customer)
}

// Returns none unless it's a call back that hasn't lapsed.
fn World.until(self, ring: Ring) -> Int? {
  :call_back(wait) = ring.result else return none
  is_replaced = @rings.any(other => other.who == ring.who and other.day > ring.day)
  if is_replaced or @has_opted_out(ring.who) { none } else { ring.day + wait }
}

fn World.resting_rings(self, firm: Firm, day: Int) -> List<Ring> {
  @rings_at(firm).filter(ring => {
    if ring.result is :rest(pause) { return day < ring.day + pause.days }
    @until(ring) is some(until) and day < until
  })
}

fn World.worth(self, who: Who, day: Int) -> Int {
  var points = Kind.all.sum(kind => {
    ages = @deeds.filter(deed => deed.who == who and deed.kind == kind).map(deed => day - deed.day)
    worths =
      ages.map(age => if age < 3 { kind.points } else if age < 9 { kind.points / 2 } else { 0 })
    if kind == :demo { worths.max() else 0 } else { worths.sum() }
  })

  for deed in @deeds {
    if deed.who == who and @tracks[Int(deed.kind)] is some(track) and day < deed.day + track.days {
      points = max(points, track.heat.min_score)
    }
  }

  points
}

data Entry { firm: Firm, who: Who, why: Text, until: Int? = none }

// The world has nothing that's dated after `day`, but for opt-outs.
fn World.entry(self, firm: Firm, is_cold: Bool, day: Int) -> Entry? {
  if @is_customer(firm) { return none }
  for until in 0..=day {
    for who in Who.all {
      if @rings_at(firm).any(ring => ring.who == who and @until(ring) == until) {
        return Entry { firm, who, why: "call_back", until }
      }
    }
  }

  if is_cold { return none }
  resting = @resting_rings(firm, day)
  var best: Who? = none
  for who in Who.all {
    if @firm_of(who) != firm or @has_opted_out(who) { continue }
    own = @deeds.filter(deed => deed.who == who)
    qualifies = if resting.is_empty() {
      @contacts[Int(who)] is not none or not own.is_empty()
    } else {
      own.any(deed => deed.kind.wakes and resting.all(ring => ring.day < deed.day))
    }

    if qualifies and (best is not some(rival) or @worth(who, day) > @worth(rival, day)) {
      best = who
    }
  }

  is_new = @rings_at(firm).all(ring => ring.result == :opt_out)
  why: Text = if not resting.is_empty() { "woken" } else if is_new { "new" } else { "follow_up" }
  Entry { firm, who: try best, why }
}

fn World.entries(self, day: Int) -> List<Entry> {
  ranked = book_of(self).rank(date(day)).filter_map(lead => {
    @entry(try Firm.from_name(lead.company), lead.assessment.band == "cold", day)
  })

  ranked.filter(entry => entry.until is not none).sorted_by(entry => entry.until else 0)
    + ranked.filter(entry => entry.until is none)
}

// Long lists nearly always make every company a customer, so each start of the outreach is tried,
// from none to the whole of it.
fn stages(world: World) -> List<World> {
  List.filled_by(world.rings.size + 1, size => World { ..world, rings: copy world.rings[..size] })
}

test "the call list is the model's" (whole: World, today: Day) {
  for world in stages(whole) {
    book = book_of(world)
    expect book.calls(date(today))
        .map(call => (call.lead, call.email, call.role, call.why.name, call.until))
      == world.up_to(today).entries(today).map(entry => {
        role: Text? = if world.contacts[Int(entry.who)] is none { none } else { entry.who.name }
        lead = book.lead(entry.firm.name, date(today))
        (lead, entry.who.email(), role, entry.why[..], entry.until.map(day => date(day)))
      })

    expect book.count_outreach_after(date(today))
      == world.rings.size - world.up_to(today).rings.size
  }
}

test "the others that aren't cold are held, and come back on the day given" (
  whole: World,
  today: Day,
) {
  for world in stages(whole) {
    past = world.up_to(today)
    book = book_of(world)
    quiet = book_of(past)
    coming = List.filled_by(
      end_day - today,
      wait => quiet.calls(date(today + wait)).map(call => call.lead.company),
    )
    holds = book.held(date(today))
    expect holds.map(hold => hold.lead) == book.rank(date(today))
      .filter(lead => lead.assessment.band != "cold" and not coming[0].has(lead.company))

    for hold in holds {
      firm = Firm.from_name(hold.lead.company) else panic("each company is a Firm")
      is_resting = not past.resting_rings(firm, today).is_empty()
      expect hold.why
        == if past.is_customer(firm) {
          :customer
        } else if is_resting {
          :resting
        } else {
          :nobody_to_call
        }

      wait = coming.find_where(companies => companies.has(firm.name))
      expect hold.back_on == wait.map(days => date(today + days))
    }
  }
}

test "nobody who has opted out is named, and no customer is listed" (world: World, today: Day) {
  for call in book_of(world, has_late_contacts: true).calls(date(today)) {
    for ring in world.rings {
      if ring.result == :opt_out { expect call.email != ring.who.email() }
      if ring.result == :customer and ring.day <= today {
        expect call.lead.company != world.firm_of(ring.who).name
      }
    }
  }
}

test "order, repeated rows and late contacts change neither list" (
  whole: World,
  today: Day,
  seed: u64,
) {
  var rng = random.new(seed)
  for world in stages(whole) {
    var rings = world.rings + world.rings.filter(_ => rng.below(2) == 0)
    rng.shuffle(edit rings)
    book = book_of(world)
    other =
      book_of(World { ..world, rings, deeds: world.deeds.reversed() }, has_late_contacts: true)
    expect other.calls(date(today)) == book.calls(date(today))
    expect other.held(date(today)) == book.held(date(today))
  }
}

test "with no fast track in force, both lists are as if there were none" (
  whole: World,
  today: Day,
) {
  deeds = whole.deeds.filter(deed => {
    whole.tracks[Int(deed.kind)] is not some(track) or not deed.day <= today < deed.day + track.days
  })

  for world in stages(World { ..whole, deeds }) {
    book = book_of(world)
    plain = book_of(World { ..world, tracks: [none, none, none] })
    expect book.calls(date(today)) == plain.calls(date(today))
    expect book.held(date(today)) == plain.held(date(today))
  }
}
