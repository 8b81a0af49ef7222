// Tables of how fast points fade.

pub type Percent = Int where 0 <= it <= 100

// No two dates are further apart than this.
pub type Days = Int where 1 <= it <= 3_652_424

// Activity that's less than `under_days` old keeps this share of its points.
pub data Step { under_days: Days, percent: Percent }

// The first step that fits an activity's age applies. After the last one, nothing is left.
pub type Fade = List<Step>
  where not it.is_empty(), "needs at least one step",
    every later in 0..it.size {
      every earlier in 0..later { it[earlier].under_days < it[later].under_days }
    }, "under_days must rise from each step to the next",
    every later in 0..it.size {
      every earlier in 0..later { it[earlier].percent >= it[later].percent }
    }, "percent can't rise from one step to the next"

// Returns the share of its points that activity keeps when it's `age` days old.
pub fn percent_left(fade: Fade, age: Int) -> Percent {
  claim result == (fade.first_where(step => age < step.under_days)?.percent else 0)
  claim if age >= fade[fade.size - 1].under_days { result == 0 }

  // A table may have a step for each day, so this bisects it.
  step = fade.get(fade.partition_point(step => step.under_days <= age)) else return 0
  step.percent
}

pub proof fn older_is_never_worth_more(fade: Fade, younger: Int, older: Int) {
  require younger <= older

  claim percent_left(fade, older) <= percent_left(fade, younger)
}
