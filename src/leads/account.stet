// Decides whether one company is up for a call, and whom to ring there.
import json { Json }
import time { DayNumber }
import ./interest { Event }
import ./outreach { Row }
import ./playbook { Playbook }

// Why a company is on the call list.
pub type Why = call_back | woken | follow_up | new

pub Why is Json {
  call_back as "call back"
  follow_up as "follow up"
}

// Why one that isn't cold is held back from it.
pub type WhyHeld = customer | resting | nobody_to_call

pub WhyHeld is Json { nobody_to_call as "nobody to call" }

// One of a company's contacts, or someone else there who has activity.
pub data Person { address: Text, is_contact: Bool, events: List<Event> }

// What's known of a company on one day. It can be asked about that day, or about a later one as if
// nothing new had happened.
pub type Account {
  is_customer: Bool,
  was_called: Bool,
  rows: List<Row>,       // its rests, and its call backs that haven't lapsed
  people: List<Person>,  // those who may be named
}

pub fn Account.known_on(people: [Person], rows: [Row], today: DayNumber) -> Account {
  known = rows.filter(row => row.counts_on(today))
  gone = outreach.opted_out(known)
  Account {
    is_customer: known.any(row => row.outcome is :customer),
    was_called: known.any(row => row.outcome is not :opt_out),
    rows: outreach.in_force(known),
    people: people
      .map(person => person.known_on(today))
      .filter(
        person => (person.is_contact or not person.events.is_empty())
          and not gone.has(person.address)
      ),
  }
}

fn Person.known_on(self, today: DayNumber) -> Person {
  Person {
    address: @address,
    is_contact: @is_contact,
    events: @events.filter(event => event.day <= today),
  }
}

// Returns the first reason that applies, or none if the company isn't up for a call.
pub fn Account.why(self, playbook: Playbook, is_cold: Bool, day: DayNumber) -> Why? {
  if @is_customer { return none }
  if @first_call_back() is some(first) and first.until <= day { return :call_back }
  if is_cold { return none }
  if @last_resting_call(day) is some(called) {
    return if @people.any(person => person.woke_after(playbook, called)) { :woken } else { none }
  }

  if @people.is_empty() { none } else if @was_called { :follow_up } else { :new }
}

// `until` is the day that a call back fell due.
pub data Pick { address: Text, why: Why, until: DayNumber? = none }

// Returns whom to ring, or none if the company isn't up for a call.
pub fn Account.pick(self, playbook: Playbook, is_cold: Bool, day: DayNumber) -> Pick? {
  why = try @why(playbook, is_cold, day)
  if why == :call_back {
    first = @first_call_back() else panic("a call back is due")
    return Pick { address: first.address, why, until: first.until }
  }

  called = @last_resting_call(day)
  choices = @people.filter(person => called is not some(last) or person.woke_after(playbook, last))
  best = choices.min_by(person => (-person.worth(playbook, day), person.address[..]))
    else panic("a company is listed only if there's someone to name")
  Pick { address: best.address, why }
}

// This is for a company that isn't cold, and isn't up for a call.
pub fn Account.why_held(self, day: DayNumber) -> WhyHeld {
  if @is_customer { return :customer }
  if @last_resting_call(day) is none { :nobody_to_call } else { :resting }
}

// Returns the first day from `today` on which a company that goes cold on `cold_day` is up for a
// call, or none if it never is.
pub fn Account.back_on(
  self,
  playbook: Playbook,
  cold_day: DayNumber,
  today: DayNumber,
) -> DayNumber? {
  if @is_customer { return none }
  due = @first_call_back().map(first => max(first.until, today))
  free = @first_free_day(playbook, today)
  if @people.is_empty() or free >= cold_day { return due }
  if due is some(day) and day < free { day } else { DayNumber(free) }
}

// A rest needn't be waited out if someone did a waking action after that call.
fn Account.first_free_day(self, playbook: Playbook, today: DayNumber) -> i128 {
  woke = @people
    .flat_map(person => person.events)
    .filter(event => playbook.wakes_on(event.action))
    .map(event => event.day)
    .max()

  var free = i128(today)
  for row in @rows {
    if woke is not some(day) or day <= row.day { free = max(free, row.rest_end()) }
  }

  free
}

data CallBack { until: DayNumber, address: Text }

fn Account.first_call_back(self) -> CallBack? {
  call_backs = @rows.filter_map(row => {
    :call_back(until) = row.outcome else return none
    CallBack { until, address: row.address }
  })

  call_backs.min_by(call_back => (call_back.until, call_back.address[..]))
}

// Returns the date of the latest call whose rest covers `day`, or none if the company isn't
// resting.
fn Account.last_resting_call(self, day: DayNumber) -> DayNumber? {
  @rows.filter(row => row.rests_on(day)).map(row => row.day).max()
}

fn Person.woke_after(self, playbook: Playbook, called: DayNumber) -> Bool {
  @events.any(event => event.day > called and playbook.wakes_on(event.action))
}

// Returns what this person's own activity would score, with no ceiling.
fn Person.worth(self, playbook: Playbook, day: DayNumber) -> Int {
  interest.interest_on(interest.signals_of(playbook, @events), day)
}
