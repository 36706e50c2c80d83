// Finds the daily amount that lasts through all of the later paydays.
import time { Date }
import ./sharing { cost_to_fill, volume }

// A later payday that has to be reached, `days` from the first day. Its `gain` is the pay that's
// expected before it, less whatever isn't set aside of the bills that are due before it.
pub data Goal { payday: Date, days: Int, gain: Int }

// The goals come soonest first, and `used` is what purchases already put on each day.
pub data Horizon { goals: List<Goal>, used: List<Int> }

// `until` is the first payday that a cent more a day wouldn't reach. If one is missed even with
// nothing spent, it's the first of those instead, and `lacking` is by how much.
pub data Level { cents: Int, until: Date, lacking: Int = 0 }

// Returns the most that every day can be topped up to, starting with `money`.
pub fn Horizon.level(self, money: Int) -> Level? {
  require every amount in @used { amount >= 0 }
  require every goal in @goals { goal.days > 0 }
  claim (result is none) == @goals.is_empty()
  claim if result is some(level) { @has_level(money, level) }

  first = try @goals.first()
  if @first_missed(money, 0) is some(goal) {
    return Level { cents: 0, until: goal.payday, lacking: 0 - money - goal.gain }
  }

  var low = 0, high = @used[0] + money + first.gain + 1, until = first.payday
  while high - low > 1 {
    // The low level reaches every payday.
    invariant 0 <= low < high and every goal in @goals { @reaches(goal, money, low) }

    // The high one doesn't, and `until` is the first that it misses.
    invariant @first_misses(until, money, high)

    middle = low + (high - low) / 2
    if @first_missed(money, middle) is some(goal) {
      (high, until) = (middle, goal.payday)
    } else {
      low = middle
    }
  }

  Level { cents: low, until }
}

// Returns the horizon as it's seen from so many days later.
pub fn Horizon.after(self, days: Int) -> Horizon {
  Horizon {
    goals: @goals
      .filter(goal => goal.days > days)
      .map(goal => Goal { ..goal, days: goal.days - days }),
    used: @used[days..],
  }
}

pub fn Horizon.without_first_goal(self) -> Horizon { Horizon { ..self, goals: @goals[1..] } }

fn Horizon.first_missed(self, money: Int, level: Int) -> Goal? {
  claim if result is some(goal) {
    @goals.has(goal)
      and not @reaches(goal, money, level)
      and @first_misses(goal.payday, money, level)
  } else {
    every goal in @goals { @reaches(goal, money, level) }
  }

  @goals.first_where(goal => cost_to_fill(@used[..goal.days], level) > money + goal.gain)
}

// The level reaches every payday, and a cent more doesn't. Or else not even zero does.
pub spec fn Horizon.has_level(self, money: Int, level: Level) -> Bool {
  opaque
  if level.lacking == 0 {
    level.cents >= 0
      and (every goal in @goals { @reaches(goal, money, level.cents) })
      and @first_misses(level.until, money, level.cents + 1)
  } else {
    level.cents == 0
      and level.lacking > 0
      and @first_misses(level.until, money, 0)
      and any goal in @goals {
        goal.payday == level.until and money + goal.gain + level.lacking == 0
      }
  }
}

spec fn Horizon.first_misses(self, payday: Date, money: Int, level: Int) -> Bool {
  any at in 0..@goals.size {
    @goals[at].payday == payday
      and not @reaches(@goals[at], money, level)
      and every earlier in 0..at { @reaches(@goals[earlier], money, level) }
  }
}

spec fn Horizon.reaches(self, goal: Goal, money: Int, level: Int) -> Bool {
  0 <= goal.days <= @used.size and volume(@used[..goal.days], level) <= money + goal.gain
}
