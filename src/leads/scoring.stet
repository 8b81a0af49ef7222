// A company's score on one day, and the contributions that make it up.
import json { Json }
import time { DayNumber }
import ./fade
import ./interest { Signal, Source, exact_earned, exact_interest, exact_worth }

pub type Reason =
  | action(Repeats)
  | roles(Roles)  // the roles that are still interested, from the most recent
  | fast_track    // brings the points up to the start of a band
  | fit_ceiling   // takes away the interest that's above the company's fit

pub Reason is Json { tag = :member("type") }

pub data Roles { names: List<Text> }

// How often an action was taken, leaving out the times that have faded to nothing.
pub data Repeats { name: Text, counted: Size, over_cap: Size, latest: time.Date }

pub data Contribution { reason: Reason, points: Int }

pub spec fn exact_score(signals: [Signal], fit: Int, day: DayNumber) -> Int {
  min(exact_interest(signals, day), fit)
}

pub fn score_on(signals: [Signal], fit: Int, day: DayNumber) -> Int {
  claim result == exact_score(signals, fit, day)
  claim if fit >= 0 { 0 <= result <= fit }

  min(interest.interest_on(signals, day), fit)
}

// Returns everything that adds to the score or takes from it, from the strongest. Ties keep the
// playbook's order, and then come the roles and the fast track.
pub fn contributions(signals: [Signal], fit: Int, day: DayNumber) -> List<Contribution> {
  claim result.sum(part => part.points) == exact_score(signals, fit, day)
  claim gains(result) == exact_interest(signals, day)
  claim is_strongest_first(result)

  // Each gain but the fast track's is the worth of one signal, and no signal is listed twice.
  claim every part in result {
    match part.reason {
      :fit_ceiling => part.points < 0
      :fast_track => 0 < part.points == exact_interest(signals, day) - exact_earned(signals, day)
      else => any signal in signals { is_worth_of(part, signal, day) }
    }
  }

  claim if signals.all_distinct(signal => signal.source.key()) { has_no_repeats(result) }

  var parts = List<Contribution>()
  for at, signal in signals {
    invariant every part in parts {
      any done in 0..at { is_worth_of(part, signals[done], day) }
    }

    invariant if signals.all_distinct(each => each.source.key()) { has_no_repeats(parts) }

    points = signal.worth(day)
    if points > 0 {
      parts.push(Contribution { reason: reason_for(signal, day), points })
    }
  }

  total = interest.interest_on(signals, day)
  extra = total - parts.sum(part => part.points)
  if extra > 0 {
    parts.push(Contribution { reason: :fast_track, points: extra })
  }

  excess = total - fit
  if excess > 0 {
    parts.push(Contribution { reason: :fit_ceiling, points: -excess })
  }

  parts.sort_by(part => -part.points)
  parts
}

pub spec fn gains(parts: [Contribution]) -> Int { parts.sum(part => max(part.points, 0)) }

pub spec fn is_strongest_first(parts: [Contribution]) -> Bool {
  every later in 0..parts.size {
    every earlier in 0..later { parts[earlier].points >= parts[later].points }
  }
}

pub spec fn is_worth_of(part: Contribution, signal: Signal, day: DayNumber) -> Bool {
  is_reason_for(part.reason, signal.source)
    and part.points == exact_worth(signal, day)
    and signal.reward.allows(part.points)
}

spec fn is_reason_for(reason: Reason, source: Source) -> Bool {
  match reason {
    :action(repeats) => source is :action(name) and name == repeats.name
    :roles(_) => source is :roles(_)
    :fast_track | :fit_ceiling => false
  }
}

// Says that no action is listed twice, and nor are the roles, the fast track or the ceiling.
pub spec fn has_no_repeats(parts: [Contribution]) -> Bool {
  parts.all_distinct(part => part.reason.key())
}

spec fn Reason.key(self) -> (Int, Text) {
  match self {
    :action(repeats) => (0, repeats.name)
    :roles(_) => (1, "")
    :fast_track => (2, "")
    :fit_ceiling => (3, "")
  }
}

// The signal has to be worth something on `day`.
fn reason_for(signal: Signal, day: DayNumber) -> Reason {
  claim is_reason_for(result, signal.source)

  unfaded = signal.days.count(earned => fade.percent_left(signal.reward.fade, day - earned) > 0)
  match signal.source {
    :action(name) => {
      counted = min(unfaded, signal.counted_days().size)
      latest = time.Date.from_day_number(signal.days[0])
      :action(Repeats { name, counted, over_cap: unfaded - counted, latest })
    }
    // The first role has no day in the signal, since it earns nothing.
    :roles(names) => :roles(Roles { names: names[..unfaded + 1] })
  }
}
