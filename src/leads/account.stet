// Decides whether one company is up for a call, and whom to ring there.
import json { Json }
import time { DayNumber }
import ./address { Address }
import ./interest { Event }
import ./outreach { Row, has_opted_out, is_live }
import ./playbook { Playbook }

// Why a company is on the call list.
pub type Why = call_back | woken | follow_up | new

pub Why is Json {
  call_back as "call back"
  follow_up as "follow up"
}

// Why one that isn't cold is held back from it.
pub type WhyHeld = customer | resting | nobody_to_call

pub WhyHeld is Json { nobody_to_call as "nobody to call" }

// One of a company's contacts, or someone else there who has activity.
pub data Person { address: Address, is_contact: Bool, events: List<Event> }

// The rule for the call list, in terms of all of a company's people and rows.
pub spec fn why_listed(
  playbook: Playbook,
  people: [Person],
  rows: [Row],
  is_cold: Bool,
  today: DayNumber,
) -> Why? {
  if outreach.is_customer(rows, today) { return none }
  if rows.any(row => is_due(row, rows, today)) { return :call_back }
  if is_cold { return none }
  if is_resting(rows, today) {
    return if people.any(person => wakes(playbook, person, rows, today)) { :woken } else { none }
  }

  if not people.any(person => may_be_named(person, rows, today)) { return none }
  if rows.any(row => row.day <= today and row.outcome is not :opt_out) { :follow_up } else { :new }
}

spec fn is_due(row: Row, rows: [Row], today: DayNumber) -> Bool {
  is_live(row, rows, today) and row.outcome is :call_back(until) and until <= today
}

spec fn is_resting_call(row: Row, rows: [Row], today: DayNumber) -> Bool {
  is_live(row, rows, today) and match row.outcome {
    :rest(days) => today - row.day < days
    :call_back(until) => today < until
    :customer | :opt_out => false
  }
}

spec fn is_resting(rows: [Row], today: DayNumber) -> Bool {
  any row in rows { is_resting_call(row, rows, today) }
}

spec fn wakes(playbook: Playbook, person: Person, rows: [Row], today: DayNumber) -> Bool {
  not has_opted_out(person.address, rows) and any event in person.events {
    event.day <= today and playbook.wakes_on(event.action) and every row in rows {
      if is_resting_call(row, rows, today) { row.day < event.day }
    }
  }
}

spec fn may_be_named(person: Person, rows: [Row], today: DayNumber) -> Bool {
  not has_opted_out(person.address, rows)
    and (person.is_contact or any event in person.events { event.day <= today })
}

pub spec fn has_nothing_new(
  people: [Person],
  rows: [Row],
  today: DayNumber,
  later: DayNumber,
) -> Bool {
  (every row in rows {
    row.day <= today or row.day > later or row.outcome is :opt_out
  })
    and every person in people {
      every event in person.events { event.day <= today or event.day > later }
    }
}

// `until` is the day that a call back fell due.
pub data Pick { address: Address, why: Why, until: DayNumber? = none }

// Returns whom to ring, or none if the company isn't up for a call.
pub fn pick(
  playbook: Playbook,
  people: [Person],
  rows: [Row],
  is_cold: Bool,
  today: DayNumber,
) -> Pick? {
  claim result?.why == why_listed(playbook, people, rows, is_cold, today)
  claim if result is some(chosen) { not has_opted_out(chosen.address, rows) }
  claim if result is some(chosen) {
    (any row in rows { row.address == chosen.address })
      or any person in people { person.address == chosen.address }
  }

  known = Account.known_on(people, rows, today)
  proof an_account_follows_the_rule(known, playbook, people, rows, today, today, is_cold)
  known.pick(playbook, is_cold, today)
}

// Returns why a company is held and the day that it's back on, or none if it's up for a call. This
// is for a company that isn't cold until `cold_day`.
pub fn hold(
  playbook: Playbook,
  people: [Person],
  rows: [Row],
  cold_day: DayNumber,
  today: DayNumber,
) -> (WhyHeld, DayNumber?)? {
  claim (result is none) == (why_listed(playbook, people, rows, false, today) is not none)
  claim if result is some((_, back_on)) {
    comes_back_on(back_on, playbook, people, rows, cold_day, today)
  }

  known = Account.known_on(people, rows, today)
  proof an_account_follows_the_rule(known, playbook, people, rows, today, today, false)
  if known.why(playbook, false, today) is not none { return none }
  prove every day: DayNumber {
    if day >= today and has_nothing_new(people, rows, today, day) {
      known.exact_why(playbook, day >= cold_day, day)
        == why_listed(playbook, people, rows, day >= cold_day, day)
    }
  } by {
    if day >= today and has_nothing_new(people, rows, today, day) {
      an_account_follows_the_rule(known, playbook, people, rows, today, day, day >= cold_day)
    }
  }

  (known.why_held(today), known.back_on(playbook, cold_day, today))
}

// Says that with nothing new, a company is listed on `back_on` and no sooner, or never if that's
// none.
pub spec fn comes_back_on(
  back_on: DayNumber?,
  playbook: Playbook,
  people: [Person],
  rows: [Row],
  cold_day: DayNumber,
  today: DayNumber,
) -> Bool {
  (back_on is not some(back) or back >= today) and every day: DayNumber {
    if day >= today
        and (back_on is not some(back) or day <= back)
        and has_nothing_new(people, rows, today, day) {
      (why_listed(playbook, people, rows, day >= cold_day, day) is not none) == (back_on == day)
    }
  }
}

// What's known of a company on one day. It can be asked about that day, or about a later one as if
// nothing new had happened.
type Account {
  is_customer: Bool,
  was_called: Bool,
  rows: List<Row>,       // its rests, and its call backs that haven't lapsed
  people: List<Person>,  // those who may be named
}

fn Account.known_on(people: [Person], rows: [Row], today: DayNumber) -> Account {
  claim result.is_of(people, rows, today)

  gone = outreach.opted_out(rows)
  Account {
    is_customer: rows.any(row => row.day <= today and row.outcome is :customer),
    was_called: rows.any(row => row.day <= today and row.outcome is not :opt_out),
    rows: outreach.live_rows(rows, today),
    people: people
      .filter(person => person.is_known_on(today) and not gone.has(person.address))
      .map(person => person.known_on(today)),
  }
}

spec fn Account.is_of(self, people: [Person], rows: [Row], today: DayNumber) -> Bool {
  @is_customer == outreach.is_customer(rows, today)
    and @was_called == rows.any(row => row.day <= today and row.outcome is not :opt_out)
    and (every row in @rows { rows.has(row) and is_live(row, rows, today) })
    and (every row in rows {
      if is_live(row, rows, today) { @rows.has(row) }
    })
    and (every known in @people {
      any person in people {
        may_be_named(person, rows, today) and is_past_of(known, person, today)
      }
    })
    and every person in people {
      if may_be_named(person, rows, today) {
        any known in @people { is_past_of(known, person, today) }
      }
    }
}

spec fn is_past_of(known: Person, person: Person, today: DayNumber) -> Bool {
  known.address == person.address
    and known.events == person.events.filter(event => event.day <= today)
}

fn Person.is_known_on(self, today: DayNumber) -> Bool {
  @is_contact or @events.any(event => event.day <= today)
}

fn Person.known_on(self, today: DayNumber) -> Person {
  Person {
    address: @address,
    is_contact: @is_contact,
    events: @events.filter(event => event.day <= today),
  }
}

// Returns the first reason that applies, or none if the company isn't up for a call.
fn Account.why(self, playbook: Playbook, is_cold: Bool, day: DayNumber) -> Why? {
  claim result == @exact_why(playbook, is_cold, day)

  if @is_customer { return none }
  if @first_call_back() is some(first) and first.until <= day { return :call_back }
  if is_cold { return none }
  if @last_resting_call(day) is some(called) {
    return if @people.any(person => person.woke_after(playbook, called)) { :woken } else { none }
  }

  if @people.is_empty() { none } else if @was_called { :follow_up } else { :new }
}

spec fn Account.exact_why(self, playbook: Playbook, is_cold: Bool, day: DayNumber) -> Why? {
  if @is_customer { return none }
  if @rows.any(row => row.outcome is :call_back(until) and until <= day) { return :call_back }
  if is_cold { return none }
  if @rows.any(row => row.rests_on(day)) {
    return if @people.any(person => @is_woken_by(playbook, person, day)) { :woken } else { none }
  }

  if @people.is_empty() { none } else if @was_called { :follow_up } else { :new }
}

spec fn Account.is_woken_by(self, playbook: Playbook, person: Person, day: DayNumber) -> Bool {
  any event in person.events {
    playbook.wakes_on(event.action) and every row in @rows {
      if row.rests_on(day) { row.day < event.day }
    }
  }
}

// An account follows the rule on its own day, and on any later one until there's something new.
proof fn an_account_follows_the_rule(
  known: Account,
  playbook: Playbook,
  people: [Person],
  rows: [Row],
  today: DayNumber,
  later: DayNumber,
  is_cold: Bool,
) {
  require known.is_of(people, rows, today),
    today <= later,
    has_nothing_new(people, rows, today, later)

  claim known.exact_why(playbook, is_cold, later)
    == why_listed(playbook, people, rows, is_cold, later)

  // The two agree on each of the rule's questions.
  prove every row in rows { is_live(row, rows, later) == is_live(row, rows, today) }
  prove known.rows.any(row => row.outcome is :call_back(until) and until <= later)
    == rows.any(row => is_due(row, rows, later))
  prove every row in rows {
    is_resting_call(row, rows, later) == (known.rows.has(row) and row.rests_on(later))
  }

  prove known.rows.any(row => row.rests_on(later)) == is_resting(rows, later)
  prove known.people.is_empty() == not people.any(person => may_be_named(person, rows, later))
  prove known.people.any(person => known.is_woken_by(playbook, person, later))
    == people.any(person => wakes(playbook, person, rows, later))
}

fn Account.pick(self, playbook: Playbook, is_cold: Bool, day: DayNumber) -> Pick? {
  claim result?.why == @exact_why(playbook, is_cold, day)
  claim if result is some(chosen) {
    if chosen.why == :call_back {
      any row in @rows {
        row.address == chosen.address and row.outcome is :call_back(_)
      }
    } else {
      any person in @people { person.address == chosen.address }
    }
  }

  why = try @why(playbook, is_cold, day)
  if why == :call_back {
    first = @first_call_back() else panic("a call back is due")
    return Pick { address: first.address, why, until: first.until }
  }

  called = @last_resting_call(day)
  choices = @people.filter(person => called is not some(last) or person.woke_after(playbook, last))
  best = choices.min_by(person => (-person.worth(playbook, day), Str(person.address)))
    else panic("a company is listed only if there's someone to name")
  Pick { address: best.address, why }
}

// This is for a company that isn't cold, and isn't up for a call.
fn Account.why_held(self, day: DayNumber) -> WhyHeld {
  if @is_customer { return :customer }
  if @last_resting_call(day) is none { :nobody_to_call } else { :resting }
}

// Returns the first day from `today` on which a company that goes cold on `cold_day` is up for a
// call, or none if it never is.
fn Account.back_on(self, playbook: Playbook, cold_day: DayNumber, today: DayNumber) -> DayNumber? {
  proved require every row in @rows { row.day <= today }

  claim result is not some(back) or back >= today
  claim every day: DayNumber {
    if day >= today and (result is not some(back) or day <= back) {
      (@exact_why(playbook, day >= cold_day, day) is not none) == (result == day)
    }
  }

  if @is_customer { return none }
  due = @first_call_back().map(first => max(first.until, today))
  free = @first_free_day(playbook, today)
  if @people.is_empty() or free >= cold_day { return due }
  if due is some(day) and day < free { day } else { DayNumber(free) }
}

// A rest needn't be waited out if someone did a waking action after that call.
fn Account.first_free_day(self, playbook: Playbook, today: DayNumber) -> i128 {
  proved require every row in @rows { row.day <= today }

  claim result >= today
  claim every day: DayNumber {
    if day >= today {
      (day >= result)
        == (not @rows.any(row => row.rests_on(day))
          or @people.any(person => @is_woken_by(playbook, person, day)))
    }
  }

  woke = @last_waking_day(playbook)
  unanswered = @rows.filter(row => woke is not some(day) or day <= row.day)
  max(unanswered.map(row => row.rest_end()).max() else today, today)
}

fn Account.last_waking_day(self, playbook: Playbook) -> DayNumber? {
  claim if result is some(last) {
    any person in @people {
      any event in person.events { playbook.wakes_on(event.action) and event.day == last }
    }
  }

  claim every person in @people {
    every event in person.events {
      if playbook.wakes_on(event.action) { result is some(last) and event.day <= last }
    }
  }

  @people.filter_map(person => person.last_waking_day(playbook)).max()
}

data CallBack { until: DayNumber, address: Address }

fn Account.first_call_back(self) -> CallBack? {
  claim if result is some(first) {
    any row in @rows {
      row.address == first.address and row.outcome == :call_back(first.until)
    }
  }

  claim every row in @rows {
    if row.outcome is :call_back(until) { result is some(first) and first.until <= until }
  }

  call_backs = @rows.filter_map(row => {
    :call_back(until) = row.outcome else return none
    CallBack { until, address: row.address }
  })

  call_backs.min_by(call_back => (call_back.until, Str(call_back.address)))
}

// Returns the date of the latest call whose rest covers `day`, or none if the company isn't
// resting.
fn Account.last_resting_call(self, day: DayNumber) -> DayNumber? {
  claim if result is some(last) {
    any row in @rows { row.rests_on(day) and row.day == last }
  }

  claim every row in @rows {
    if row.rests_on(day) { result is some(last) and row.day <= last }
  }

  @rows.filter(row => row.rests_on(day)).map(row => row.day).max()
}

fn Person.last_waking_day(self, playbook: Playbook) -> DayNumber? {
  @events.filter(event => playbook.wakes_on(event.action)).map(event => event.day).max()
}

fn Person.woke_after(self, playbook: Playbook, called: DayNumber) -> Bool {
  @events.any(event => event.day > called and playbook.wakes_on(event.action))
}

// Returns what this person's own activity would score, with no ceiling.
fn Person.worth(self, playbook: Playbook, day: DayNumber) -> Int {
  interest.interest_on(interest.signals_of(playbook, @events), day)
}
