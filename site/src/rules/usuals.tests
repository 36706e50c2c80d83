import ./helpers { march, purchase, rent_payment, simple_diary }

fn diary_of(entries: [Entry]) -> Diary {
  var diary = simple_diary()
  for entry in entries { diary.apply(:record(entry)) }
  diary
}

// Each purchase is a name and a day of March. Day 0 is February 28.
fn bought(purchases: [(Text, Int)]) -> Diary {
  diary_of(purchases.map(it => purchase(it.0, 2_00, march(it.1))))
}

fn offered(diary: Diary) -> Text { find_usuals(diary, march(1)).map(it => it.name).join(", ") }

test "a usual has two purchases in the 60 days that end today" {
  expect offered(bought([])) == "" and offered(bought([("Tea", 1)])) == ""
  expect offered(bought([("Tea", 1), ("Tea", 1)])) == "Tea"
  expect offered(bought([("Tea", -58), ("Tea", 1)])) == "Tea"
  expect offered(bought([("Tea", -59), ("Tea", 1)])) == ""
  expect offered(bought([("Tea", 1), ("Tea", 2)])) == ""
}

test "a usual's names are compared as they are to find a missing price" {
  expect offered(bought([("CAFÉ", 0), ("My café", 1)])) == "My café"
  expect offered(bought([("Coffee", 0), ("Iced coffee", 1)])) == ""
}

test "a purchase with no name of its own is no usual" {
  name = each("Purchase", "Paid", "The bill")
  expect offered(bought([(name, 0), (name, 1)])) == ""
}

test "money in and a bill's payments aren't purchases" {
  gift = Entry { day: march(1), note: "Rent", amount: 20_00, kind: :income }
  part = rent_payment(20_00, settles: false)
  expect offered(diary_of([gift, gift, part, part, purchase("Rent", 20_00, march(1))])) == ""
}

test "a usual's latest purchase is the one with the last date, and then the one entered last" {
  var diary = diary_of([
    purchase("Tea", 1_00, march(0)),
    purchase("TEA", 2_00, march(0), days: 7),
    purchase("Tea", 3_00, march(-5)),
  ])
  latest = Usual { name_key: "tea", name: "TEA", price: 2_00, spread: 7 }
  expect find_usuals(diary, march(1)) == [latest]
  diary.apply(:correct(diary.entries.keys()[0], purchase("Tea", 1_50, march(0))))
  expect find_usuals(diary, march(1)) == [latest]
}

test "the four usuals with the most purchases are offered, and a tie goes to the later" {
  diary = bought([
    ("Tea", -9), ("Tea", -9), ("Tea", -9), ("Bus", -1), ("Bus", 1), ("Gum", 0), ("Jam", 0),
    ("Pie", 0), ("Pie", -2), ("Jam", -2), ("Gum", -2), ("Gum", -70),
  ])
  expect offered(diary) == "Tea, Bus, Pie, Jam"
}

// The model knows which thing each name stands for, so it shares no code with the rule.
table Name | note: Str  | thing: Int {
  tea      | "Tea"      | 1
  my_tea   | "my TEA"   | 1
  bus      | "Bus 42"   | 2
  gum      | "Gum"      | 3
  jam      | "Jam"      | 4
  pie      | "Pie"      | 5
  unnamed  | "Purchase" | 0
}

table Age   | days: Int {
  tomorrow  | -1
  today     | 0
  yesterday | 1
  oldest    | 59
  too_old   | 60
}

data Jotted { name: Name, age: Age, cents: u8, is_spread: Bool }

test "the usuals agree with a model that walks back from today" (drawn: List<Jotted>) {
  // With a purchase of each thing to begin with, five often compete for the four places.
  jotted = Name.all.map(name => Jotted { name, age: :oldest, cents: 1, is_spread: false }) + drawn
  diary = diary_of(jotted.map(it => {
    purchase(it.name.note, it.cents, march(1 - it.age.days), days: if it.is_spread { 7 } else { 1 })
  }))

  var newest_first = List<Jotted>()
  for age in 0..60 {
    newest_first += jotted.reversed().filter(it => it.age.days == age and it.name != :unnamed)
  }

  var expected = List<(Text, Int, Bool)>()
  for count in reverse 2..=jotted.size {
    for at, it in newest_first {
      is_latest = newest_first[..at].all(other => other.name.thing != it.name.thing)
      if is_latest and newest_first.count(other => other.name.thing == it.name.thing) == count {
        expected.push((it.name.note, it.cents, it.is_spread))
      }
    }
  }

  expected.truncate(4)
  expect find_usuals(diary, march(1)).map(it => (it.name, Int(it.price), it.spread == 7))
    == expected
}
