// Finds the daily amount that lasts through all of the later paydays.
import time { Date }
import ./sharing { cost_to_fill }

// A later payday that has to be reached, `days` from the first day. Its `gain` is the pay that's
// expected before it, less whatever isn't set aside of the bills that are due before it.
pub data Goal { payday: Date, days: Int, gain: Int }

// The goals come soonest first, and `used` is what purchases already put on each day.
pub data Horizon { goals: List<Goal>, used: List<Int> }

// `until` is the first payday that a cent more a day wouldn't reach. If one is missed even with
// nothing spent, it's the first of those instead, and `lacking` is by how much.
pub data Level { cents: Int, until: Date, lacking: Int = 0 }

// Returns the most that every day can be topped up to, starting with `money`.
pub fn Horizon.level(self, money: Int) -> Level? {
  first = try @goals.first()
  if @first_missed(money, 0) is some(goal) {
    return Level { cents: 0, until: goal.payday, lacking: 0 - money - goal.gain }
  }

  var low = 0, high = @used[0] + money + first.gain + 1, until = first.payday
  while high - low > 1 {
    middle = low + (high - low) / 2
    if @first_missed(money, middle) is some(goal) {
      (high, until) = (middle, goal.payday)
    } else {
      low = middle
    }
  }

  Level { cents: low, until }
}

// Returns the horizon as it's seen from so many days later.
pub fn Horizon.after(self, days: Int) -> Horizon {
  Horizon {
    goals: @goals
      .filter(goal => goal.days > days)
      .map(goal => Goal { ..goal, days: goal.days - days }),
    used: @used[days..],
  }
}

pub fn Horizon.without_first_goal(self) -> Horizon { Horizon { ..self, goals: @goals[1..] } }

fn Horizon.first_missed(self, money: Int, level: Int) -> Goal? {
  @goals.first_where(goal => cost_to_fill(@used[..goal.days], level) > money + goal.gain)
}
