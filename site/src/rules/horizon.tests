import ./helpers { march }

// There's a payday every two days, beginning on March 3.
fn horizon(gains: [Int], used: [Int] = [0, 0, 0, 0, 0, 0]) -> Horizon {
  goals = List.filled_by(gains.size, i => Goal {
    payday: march(3 + 2 * i),
    days: 2 + 2 * i,
    gain: gains[i],
  })

  Horizon { goals, used }
}

test "the leanest payday sets the level, and the first of two that tie is named" {
  expect horizon([0, 20, 500]).level(100) == Level { cents: 30, until: march(5) }
  expect horizon([0, 20, 85]).level(100) == Level { cents: 30, until: march(5) }
  expect horizon([0, 24, 85]).level(100) == Level { cents: 30, until: march(7) }
}

test "what a day has used counts toward its level, and a day that's past it costs nothing" {
  expect horizon([0, 20], used: [0, 0, 0, 20]).level(100)?.cents == 35
  expect horizon([0, 20], used: [0, 0, 0, 900]).level(100)?.cents == 40
  expect horizon([0], used: [70, 80]).level(0)?.cents == 70
}

test "a payday that's missed with nothing spent is named, and not an earlier or a worse one" {
  expect horizon([-100, -101, -900]).level(100) == Level { cents: 0, until: march(5), lacking: 1 }
  expect horizon([0, -100]).level(100) == Level { cents: 0, until: march(5) }
}

test "with no later payday, there's no level" { expect horizon([]).level(100) is none }
