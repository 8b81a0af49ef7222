// A company's score on one day, and the contributions that make it up.
import json { Json }
import time { DayNumber }
import ./fade
import ./interest { Signal, exact_interest, exact_worth }

pub type Reason =
  | action(Repeats)
  | roles(Roles)  // the roles that are still interested, from the most recent
  | fit_ceiling   // takes away the interest that's above the company's fit

pub Reason is Json { tag = :member("type") }

pub data Roles { names: List<Text> }

// How often an action was taken, leaving out the times that have faded to nothing.
pub data Repeats { name: Text, counted: Size, over_cap: Size, latest: time.Date }

pub data Contribution { reason: Reason, points: Int }

pub spec fn exact_score(signals: [Signal], fit: Int, day: DayNumber) -> Int {
  min(exact_interest(signals, day), fit)
}

pub fn score_on(signals: [Signal], fit: Int, day: DayNumber) -> Int {
  claim result == exact_score(signals, fit, day)
  claim if fit >= 0 { 0 <= result <= fit }

  min(interest.interest_on(signals, day), fit)
}

// Returns everything that adds to the score or takes from it, from the strongest. Ties keep the
// playbook's order.
pub fn contributions(signals: [Signal], fit: Int, day: DayNumber) -> List<Contribution> {
  claim result.sum(part => part.points) == exact_score(signals, fit, day)
  claim every later in 0..result.size {
    every earlier in 0..later { result[earlier].points >= result[later].points }
  }

  var parts = List<Contribution>()
  for signal in signals {
    points = signal.worth(day)
    if points > 0 {
      parts.push(Contribution { reason: reason_for(signal, day), points })
    }
  }

  excess = interest.interest_on(signals, day) - fit
  if excess > 0 {
    parts.push(Contribution { reason: :fit_ceiling, points: -excess })
  }

  parts.sort_by(part => -part.points)
  parts
}

// The signal has to be worth something on `day`.
fn reason_for(signal: Signal, day: DayNumber) -> Reason {
  unfaded = signal.days.count(earned => fade.percent_left(signal.reward.fade, day - earned) > 0)
  match signal.source {
    :action(name) => {
      counted = min(unfaded, signal.counted_days().size)
      latest = time.Date.from_day_number(signal.days[0])
      :action(Repeats { name, counted, over_cap: unfaded - counted, latest })
    }
    // The first role has no day in the signal, since it earns nothing.
    :roles(names) => :roles(Roles { names: names[..unfaded + 1] })
  }
}
