// Shares money among days. Think of each day as a jar, partly filled by what already counts
// against it. The money is poured over them all, and settles at one level.

// Returns what can still be spent on each day, given what each has `used` already.
pub fn share_out(money: Int, used: [Int]) -> List<Int> {
  require money >= 0 and used.size > 0
  require every amount in used { amount >= 0 }
  claim result.size == used.size
  claim result.sum() == money
  claim every share in result { share >= 0 }

  // A day that's given anything ends up at most a cent above any other day.
  claim every i in 0..used.size {
    every j in 0..used.size {
      result[i] == 0 or used[i] + result[i] <= used[j] + result[j] + 1
    }
  }

  level = highest_level(money, used)
  var odd_cents = money - cost_to_fill(used, level)
  var shares = List<Int>()
  for day, amount in used {
    invariant shares.sum() + odd_cents + volume(used[day..], level) == money
    invariant odd_cents >= 0
    invariant odd_cents <= volume(used[day..], level + 1) - volume(used[day..], level)
    invariant every i in 0..day { used[i] + shares[i] >= level }
    invariant every i in 0..day { shares[i] == 0 or used[i] + shares[i] <= level + 1 }

    extra = if odd_cents > 0 and amount <= level { 1 } else { 0 }
    shares.push(max(0, level - amount) + extra)
    odd_cents -= extra
  }

  shares
}

// Returns the part of `amount` that falls on day `index`, when it counts across `days` days.
pub fn slice_of(amount: Int, days: Int, index: Int) -> Int {
  require amount >= 0 and days > 0
  claim result >= 0

  if not 0 <= index < days { return 0 }
  amount / days + (if index < amount % days { 1 } else { 0 })
}

// Counting a purchase across several days neither loses a cent of it nor adds one.
pub proof fn slices_add_up(amount: Size, days: Size) {
  require days > 0
  claim range_list(0, days).sum(index => slice_of(amount, days, index)) == amount

  prove every count in 0..=days {
    range_list(0, count).sum(index => slice_of(amount, days, index))
      == count * (amount / days) + min(count, amount % days)
  }
}

fn highest_level(money: Int, used: [Int]) -> Int {
  require money >= 0 and used.size > 0
  require every amount in used { amount >= 0 }
  claim volume(used, result) <= money < volume(used, result + 1)

  var low = 0, high = used[0] + money + 1
  while high - low > 1 {
    // The money always reaches the low level, and never the high one.
    invariant low < high and volume(used, low) <= money < volume(used, high)

    middle = low + (high - low) / 2
    if cost_to_fill(used, middle) <= money { low = middle } else { high = middle }
  }

  low
}

pub fn cost_to_fill(used: [Int], level: Int) -> Int {
  claim result == volume(used, level)

  used.sum(amount => max(0, level - amount))
}

// This is cost_to_fill for the proofs, whose numbers have no limit.
pub spec fn volume(used: [Int], level: Int) -> Int { used.sum(amount => max(0, level - amount)) }
