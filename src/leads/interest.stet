// Turns a company's activity into signals of interest, and says what they're worth on any day.
import time { DayNumber }
import unicode { name_key }
import ./bands { Band, Points, start_of }
import ./fade
import ./playbook { Action, FastTrackDays, Playbook, Reward }

// Something that one of a company's contacts did. `action` is a position in the playbook's actions.
pub data Event { day: DayNumber, action: Size, role: Text? = none }

pub type Source =
  | action(Text)
  | roles(List<Text>)  // the roles that showed interest, from the most recent, and then by name

// The days on which a company earned one reward, from the newest.
pub data Signal { source: Source, reward: Reward, days: List<DayNumber>, target: Target? = none }

// An action's fast track, with its band's start looked up. Interest is at least `points` until the
// signal's newest day is `days` old.
pub data Target { points: Points, days: FastTrackDays }

// Returns a signal for each action that was taken, in the playbook's order, and one for the roles.
pub fn signals_of(playbook: Playbook, events: [Event]) -> List<Signal> {
  // A signal has the reward that the playbook gives its source.
  claim every signal in result { is_by_playbook(signal, playbook) }

  // No action has two signals, which would each get a cap of their own, and nor do the roles.
  claim result.all_distinct(signal => signal.source.key())

  // An action's signal has its fast track, and the day of each time that it was taken and no other.
  claim every position, action in playbook.actions {
    not events.any(event => event.action == position) or any signal in result {
      signal.source.key() == action.name and is_signal_of(signal, playbook, events, position)
    }
  }

  // Only an action's fast track gives a signal a target.
  claim every signal in result {
    signal.target is none or any position in 0..playbook.actions.size {
      is_signal_of(signal, playbook, events, position)
    }
  }

  newest_first = events.sorted_by(event => -event.day)
  var signals = List<Signal>()
  for position, action in playbook.actions {
    invariant every signal in signals { is_by_playbook(signal, playbook) }
    invariant signals.all_distinct(signal => signal.source.key())
    invariant every signal in signals {
      any done in 0..position { signal.source.key() == playbook.actions[done].name }
    }

    invariant every done in 0..position {
      not events.any(event => event.action == done) or any signal in signals {
        signal.source.key() == playbook.actions[done].name
          and is_signal_of(signal, playbook, events, done)
      }
    }

    invariant every signal in signals {
      any done in 0..position { is_signal_of(signal, playbook, events, done) }
    }

    days = newest_first.filter(event => event.action == position).map(event => event.day)
    proof permutation_filter(newest_first, events, event => event.action == position)
    proof permutation_map(
      newest_first.filter(event => event.action == position),
      events.filter(event => event.action == position),
      event => event.day,
    )
    if days.is_empty() { continue }
    prove every later in 0..days.size {
      every earlier in 0..later { days[earlier] >= days[later] }
    }

    target = target_of(action, playbook)
    signals.push(Signal { source: :action(action.name), reward: action.reward, days, target })
    prove has_days_of(signals[signals.size - 1], events, position)
    prove is_signal_of(signals[signals.size - 1], playbook, events, position)
  }

  if role_signal(playbook, newest_first) is some(signal) { signals.push(signal) }
  signals
}

fn target_of(action: Action, playbook: Playbook) -> Target? {
  claim is_target_of(result, action, playbook)

  track = try action.fast_track
  points = start_of(playbook.bands, track.band) else panic("a fast track's band is listed")
  Target { points, days: track.days }
}

// What tells one source from another: an action's name, or none for the roles.
pub spec fn Source.key(self) -> Text? {
  if self is :action(name) { name } else { none }
}

spec fn is_signal_of(signal: Signal, playbook: Playbook, events: [Event], position: Int) -> Bool {
  playbook.actions.get(position) is some(action)
    and is_target_of(signal.target, action, playbook)
    and has_days_of(signal, events, position)
}

spec fn is_target_of(target: Target?, action: Action, playbook: Playbook) -> Bool {
  track = action.fast_track else return target is none
  target is some(given)
    and given.days == track.days
    and start_of(playbook.bands, track.band) == given.points
}

// The days are from the newest, so those are the ones that a cap keeps.
spec fn has_days_of(signal: Signal, events: [Event], action: Int) -> Bool {
  is_permutation(
    signal.days,
    events.filter(event => event.action == action).map(event => event.day),
  )
    and every later in 0..signal.days.size {
      every earlier in 0..later { signal.days[earlier] >= signal.days[later] }
    }
}

pub spec fn is_by_playbook(signal: Signal, playbook: Playbook) -> Bool {
  match signal.source {
    :action(name) => any action in playbook.actions {
      action.name == name and action.reward == signal.reward
    }
    :roles(_) => playbook.extra_roles == signal.reward
  }
}

// Each role but the most recently active earns the reward once, dated by its own latest activity.
// So the bonus fades as soon as only one role is still engaged.
fn role_signal(playbook: Playbook, newest_first: [Event]) -> Signal? {
  claim if result is some(signal) {
    signal.source is :roles(_) and playbook.extra_roles == signal.reward and signal.target is none
  }

  reward = try playbook.extra_roles
  var latest = Map<Text, DayNumber>()
  for event in newest_first {
    role = event.role else continue
    shows_interest = playbook.actions[event.action].reward.points > 0
    if shows_interest and not latest.has(role) { latest[role] = event.day }
  }

  if latest.size < 2 { return none }
  roles = latest.entry_list().sorted_by(role => (-role.value, role.key[..]))
  Signal {
    source: :roles(roles.map(role => role.key)),
    reward,
    days: roles[1..].map(role => role.value),
  }
}

// Returns the days that are within the cap. The newest are kept, since they're worth the most.
pub fn Signal.counted_days(self) -> [DayNumber] {
  @days.first_items(@reward.max_count else @days.size)
}

// The whole points that a signal is worth on `day`. They're rounded down once, after they're added
// up, so that several small actions still count as they fade.
pub spec fn exact_worth(signal: Signal, day: DayNumber) -> Int {
  signal.reward.points * exact_percents(signal, day) / 100
}

spec fn exact_percents(signal: Signal, day: DayNumber) -> Int {
  signal.counted_days().sum(earned => fade.percent_left(signal.reward.fade, day - earned))
}

// The points that a company's actions and roles are worth on `day`.
pub spec fn exact_earned(signals: [Signal], day: DayNumber) -> Int {
  signals.sum(signal => exact_worth(signal, day))
}

// The points that a company has on `day`, before its fit is considered.
pub spec fn exact_interest(signals: [Signal], day: DayNumber) -> Int {
  max(exact_earned(signals, day), highest_target(signals, day))
}

// Returns the points that this signal's fast track assures on `day`, or 0 if none is in force.
fn Signal.target_on(self, day: DayNumber) -> Points {
  target = @target else return 0
  if @days.first() is some(newest) and day - newest < target.days { target.points } else { 0 }
}

// Fast tracks don't add up, so only the highest counts.
fn highest_target(signals: [Signal], day: DayNumber) -> Points {
  claim every signal in signals { signal.target_on(day) <= result }
  claim result == 0 or any signal in signals { signal.target_on(day) == result }

  var highest: Points = 0
  for signal in signals { highest = max(highest, signal.target_on(day)) }
  highest
}

pub fn Signal.worth(self, day: DayNumber) -> Int {
  claim result == exact_worth(self, day) and result >= 0
  claim if @reward.max_count is some(cap) { result <= cap * @reward.points }

  percents = @counted_days().sum(earned => fade.percent_left(@reward.fade, day - earned))
  @reward.points * percents / 100
}

fn earned_on(signals: [Signal], day: DayNumber) -> Int {
  claim result == exact_earned(signals, day) and result >= 0

  var total = 0
  for signal in signals { total += signal.worth(day) }
  total
}

pub fn interest_on(signals: [Signal], day: DayNumber) -> Int {
  claim result == exact_interest(signals, day) and result >= 0

  max(earned_on(signals, day), highest_target(signals, day))
}

// Says that an event's action has a fast track to this band, whose days haven't run out by `day`.
pub spec fn Event.fast_tracks_to(self, band: Band, playbook: Playbook, day: DayNumber) -> Bool {
  playbook.actions.get(@action) is some(action)
    and action.fast_track is some(track)
    and name_key(track.band) == name_key(band.name)
    and day - @day < track.days
}

// The interest is at least the start of each fast track's band. If it's more than was earned, it's
// exactly the start of one.
pub proof fn interest_follows_the_fast_tracks(playbook: Playbook, events: [Event], day: DayNumber) {
  claim if signals_of(playbook, events) returns signals {
    every event in events {
      every band in playbook.bands {
        if event.fast_tracks_to(band, playbook, day) {
          exact_interest(signals, day) >= band.min_score
        }
      }
    }
  }

  claim if signals_of(playbook, events) returns signals {
    exact_interest(signals, day) == exact_earned(signals, day) or any event in events {
      any band in playbook.bands {
        event.fast_tracks_to(band, playbook, day) and exact_interest(signals, day) == band.min_score
      }
    }
  }

  if signals_of(playbook, events) returns signals {
    prove every signal in signals {
      every position in 0..playbook.actions.size {
        if is_signal_of(signal, playbook, events, position) {
          follows_its_fast_track(signal, playbook, events, position, day)
        }
      }
    } by {
      if is_signal_of(signal, playbook, events, position) {
        a_signal_follows_its_fast_track(signal, playbook, events, position, day)
      }
    }
  }
}

spec fn follows_its_fast_track(
  signal: Signal,
  playbook: Playbook,
  events: [Event],
  position: Int,
  day: DayNumber,
) -> Bool {
  (every event in events {
    every band in playbook.bands {
      if event.action == position and event.fast_tracks_to(band, playbook, day) {
        signal.target_on(day) == band.min_score
      }
    }
  })
    and (signal.target_on(day) == 0 or any event in events {
      any band in playbook.bands {
        event.fast_tracks_to(band, playbook, day) and signal.target_on(day) == band.min_score
      }
    })
}

// The newest day stands for them all, since no earlier activity's fast track ends later.
proof fn a_signal_follows_its_fast_track(
  signal: Signal,
  playbook: Playbook,
  events: [Event],
  position: Int,
  day: DayNumber,
) {
  require is_signal_of(signal, playbook, events, position)

  claim follows_its_fast_track(signal, playbook, events, position, day)

  spec days = events.filter(event => event.action == position).map(event => event.day)
  prove every event in events {
    if event.action == position { signal.days.has(event.day) }
  }

  if signal.days.first() is some(newest) {
    prove days.has(newest)
    prove any event in events { event.action == position and event.day == newest }
  }
}

pub proof fn interest_never_grows(signals: [Signal], day: DayNumber, later: DayNumber) {
  require day <= later

  claim exact_interest(signals, later) <= exact_interest(signals, day)

  prove every signal in signals { exact_worth(signal, later) <= exact_worth(signal, day) }
}
