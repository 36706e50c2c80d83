// Which bill or payday a line is taken for, and which purchases may have paid a bill.
import ./diary { Change }
import ./entry { Turn }
import ./helpers {
  date, evened_diary, march, march_rent, purchase, rent_payment, simple_diary, terms,
}
import ./money { plain }
import ./readings { Days, Dollars, Readings, meanings, readings_of }
import ./schedule { Rhythm }

test "a line that names a bill pays it" {
  expect meanings(each("rent 500", "pay rent 500")) == "all Rent, 1d, 7d"
  expect meanings("paid the RENT 510") == "all Rent, 2 of Rent, 1d, 7d"
  expect meanings("paid rent") == "all Rent"
}

test "a line that only looks like a bill is asked about" {
  expect meanings(each("landlord 500", "march rent 500")) == "? all Rent, 1d, 7d"
  expect meanings(each("flat rent 505", "rent 900")) == "? all Rent, 2 of Rent, 1d, 7d"
  expect meanings("rent 450") == "? all Rent, part Rent, 1d, 7d"
  expect meanings("rent 500 over a week") == "? all Rent, 7d"
  expect meanings("rent 500 feb 5") == "? all Rent, 1d, 7d"
}

test "a passing likeness to a bill is asked about only while the bill has money set aside" {
  var diary = simple_diary()
  expect meanings("rent bike 12") == "? all Rent, part Rent, 1d, 7d"
  expect meanings("+500 rent") == "in 50000"
  diary.apply(:record(rent_payment(500_00)))
  expect meanings("rent bike 12", diary: diary) == "1d, 7d, all Rent, part Rent"
  expect meanings("sofa 500", diary: diary) == "1d, 7d, all Rent"
}

test "while money is kept, a likeness to any bill before the payday that's named is asked about" {
  var diary = evened_diary()
  diary.apply(:add(:bill, terms("Gym", 9_00, march(24), rhythm: :once)))
  diary.apply(:add(:bill, terms("Dentist", 8_00, march(25), rhythm: :once)))
  expect meanings(each("gym socks 4", "socks 9"), diary: diary).starts_with("? all Gym, ")
  expect meanings(each("dentist parking 4", "socks 8"), diary: diary).starts_with("1d, 7d")
  expect meanings("paid rent", diary: diary) == "all Rent"
  diary.apply(each(Change.set_evened(false), Change.recount(10_00, march(1))))
  expect Plan(diary, march(1)).kept == 0
  expect meanings(each("gym socks 4", "socks 9"), diary: diary).starts_with("1d, 7d")
}

test "with a warning, a likeness to any bill before the payday that it names is asked about" {
  var diary = evened_diary()
  diary.apply(:add(:bill, terms("Tuition", 9000_00, date("2027-06-15"), rhythm: :once)))
  expect meanings("college 9000", diary: diary) == "? all Tuition, 1d, 7d"
  expect meanings("tuition deposit 300", diary: diary) == "? all Tuition, part Tuition, 1d, 7d"
}

test "a reserved bill is asked about whichever day the line gives" {
  expect meanings("landlord 500 jan 2") == "? all Rent, 1d, 7d"
  expect meanings("flat rent 900 yesterday") == "? all Rent, 2 of Rent, 1d, 7d"
}

test "the amount that's asked about is what's owed, and not what's listed or set aside" {
  var diary = simple_diary()
  diary.apply(:record(rent_payment(200_00, settles: false)))
  diary.apply(:add(:bill, terms("Tuition", 1100_00, march(20), rhythm: :once)))
  diary.apply(:add(:bill, terms("Water", 30_00, march(28))))
  expect meanings("landlord 300", diary: diary) == "? all Rent, 1d, 7d"
  expect meanings("college 1100", diary: diary) == "? all Tuition, 1d, 7d"
  expect meanings(each("sofa 500", "shoes 100"), diary: diary) == "1d, 7d"
  expect meanings("shirt 30", diary: diary) == "1d, 7d, all Water"
}

test "a bill that's reserved twice is asked about for what's owed on either turn" {
  var diary = simple_diary()
  diary.apply(:revise(:bill, march_rent.id, terms("Rent", 100_00, march(2), rhythm: :weekly)))
  diary.apply(:record(rent_payment(30_00, settles: false)))
  expect readings_of("landlord 70", diary, march(1)).doubt?.due?.day == march(2)
  expect readings_of("landlord 100", diary, march(1)).doubt?.due?.day == march(9)
  expect meanings("some rent 20", diary: diary) == "? all Rent, part Rent, 1d, 7d"
}

test "a line that fits two reserved bills offers both, unless it surely means one" {
  var diary = simple_diary()
  diary.apply(:add(:bill, terms("Phone", 40_00, march(8))))
  diary.apply(:add(:bill, terms("Water", 40_00, march(2))))
  expect meanings("new phone 500", diary: diary) == "? all Rent, all Phone, 1d, 7d"
  expect meanings("phone 40", diary: diary) == "all Phone, all Water, 1d, 7d"
}

fn with_like_names() -> Diary {
  var diary = simple_diary()
  diary.apply(:add(:bill, terms("Car insurance", 90_00, march(2))))
  diary.apply(:add(:bill, terms("Home insurance", 90_00, march(6))))
  diary.apply(:add(:bill, terms("Car loan", 200_00, march(3))))
  diary
}

fn settled_at_once(text: Str, diary: Diary = with_like_names()) -> Text? {
  readings_of(text, diary, march(1)).chosen(none)?.entry.note
}

test "a line settles the bill that it names, and not an earlier one that shares a word" {
  expect settled_at_once(each("home insurance 90", "pay home insurance 90")) == "Home insurance"
  expect settled_at_once(each("car insurance 90", "car 90")) == "Car insurance"
}

test "a line that fits two bills equally well asks which" {
  expect meanings("insurance 90", diary: with_like_names())
    == "? all Car insurance, all Home insurance, 1d, 7d"
}

test "a line that partly fits two bills asks which, even if only one has all of its words" {
  var diary = with_like_names()
  diary.apply(:add(:bill, terms("Car wash club", 90_00, march(4))))
  expect settled_at_once("car wash 90", diary: diary) is none
}

test "a line with one bill's name and another's amount asks which" {
  expect settled_at_once(each("car insurance 200", "march car insurance 200")) is none
}

test "jotting a paid bill again doesn't settle one that shares a word" {
  var diary = with_like_names()
  diary.apply(:record(readings_of("car insurance 90", diary, march(1)).options[0].entry))
  expect settled_at_once("car insurance 90", diary: diary) is none
}

test "a bill that has just been paid isn't paid again without asking" {
  var diary = simple_diary()
  diary.apply(:record(rent_payment(500_00)))
  expect meanings("rent 500", diary: diary) == "? all Rent, 1d, 7d"
  expect meanings("rent 500", diary: diary, today: march(31)) == "all Rent, 1d, 7d"
}

test "a bill whose part payments have come to all of it isn't settled without asking" {
  var diary = simple_diary()
  diary.apply(:record(rent_payment(50_00, settles: false)))
  diary.apply(:correct(2, rent_payment(500_00, settles: false)))
  expect meanings("paid rent", diary: diary, today: march(35)) == "? all Rent"
}

test "a line asks about a one-off bill that has just been paid, but not weeks later" {
  var diary = simple_diary()
  diary.apply(:add(:bill, terms("Dentist", 80_00, march(2), rhythm: :once)))
  diary.apply(:record(readings_of("dentist", diary, march(1)).options[0].entry))
  expect meanings("dentist 80", diary: diary) == "? 1d, 7d"
  expect meanings("dentist 80", diary: diary, today: march(20)) == "1d, 7d"
}

test "a line settles a bill at once from half its usual gap before its day" {
  (rhythm, days) = each((Rhythm.weekly, 3), (Rhythm.fortnightly, 7), (Rhythm.monthly, 15))
  for early in [days, days + 1] {
    var diary = simple_diary()
    diary.apply(:add(:bill, terms("Gym", 20_00, march(1 + early), rhythm: rhythm)))
    expect (settled_at_once("gym", diary: diary) == "Gym") == (early == days)
  }
}

test "a line settles a bill at once only if it's nearer to the due day than to the last payment" {
  var diary = Diary(800_00, march(-30))
  diary.apply(:add(:bill, terms("Rent", 500_00, date("2027-01-05"))))
  for day in [march(-30), march(1)] { diary.apply(:record(diary.next_dues(:bill)[0].payment(day))) }
  expect meanings("rent", diary: diary, today: march(3)) == "? all Rent"
  expect meanings("rent", diary: diary, today: march(4)) == "all Rent"
  diary.apply(:record(diary.next_dues(:bill)[0].payment(march(4), amount: 100_00)))
  expect meanings("rent", diary: diary, today: march(4)) == "all Rent"
}

table Title      | words: Str {
  car            | "car"
  insurance      | "insurance"
  car_insurance  | "car insurance"
  home_insurance | "home insurance"
  car_loan       | "car loan"
}

// $100 is close enough to settle a bill of $90, and $200 isn't.
table Cost | cents: Int {
  low      | 90_00
  near     | 100_00
  high     | 200_00
}

type Standing = due(day: Days) | far_off | just_paid
data Listed { title: Title, cost: Cost, standing: Standing }
type SeveralBills = List<Listed> where 2 <= it.size <= 4

// This is 3 for just the name, 2 for all of its words and 1 for some.
fn Listed.score(self, note: Str) -> Int {
  if note == @title.words { return 3 }
  words = @title.words.split(' ').list()
  found = words.count(word => note.contains(word))
  if found == words.size { 2 } else { min(found, 1) }
}

fn Listed.has_all_of(self, note: Str) -> Bool {
  note.split(' ').list().all(word => @title.words.contains(word))
}

fn Listed.could_be_paid_by(self, note: Str, cents: Int) -> Bool {
  is_a_little_more = @score(note) == 3 and @cost == :low and cents == Cost.near.cents
  @standing is :due(_) and @score(note) > 0 and (cents == @cost.cents or is_a_little_more)
}

test "among several bills, a line settles just the one that it plainly means" (
  bills: SeveralBills,
) {
  var diary = Diary(800_00, march(1))
  for bill in bills {
    day = match bill.standing {
      :due(day) => day
      :far_off => 28
      :just_paid => 1
    }

    diary.apply(:add(:bill, terms(bill.title.words, bill.cost.cents, march(day))))
  }

  for due in diary.next_dues(:bill) {
    if bills[due.turn.id].standing == :just_paid { diary.apply(:record(due.payment(march(1)))) }
  }

  plan = Plan(diary, march(1))
  for note in Title.all.map(title => "{title.words}")
      + Title.all.map(title => "new {title.words}") {
    best = bills.map(bill => bill.score(note)).max()
    for cost in Cost.all {
      meant = List
        .filled_by(bills.size, id => id)
        .filter(
          id => bills[id].score(note) == best and bills[id].could_be_paid_by(note, cost.cents)
        )
      expected: Turn? = match meant {
        [id] if bills[id].has_all_of(note) => Turn { id, number: 0 }
        else => none
      }

      readings = Readings("{note} {plain(cost.cents)}", diary, plan)
      expect readings.chosen(none)?.entry.turn() == expected
      expect meant.is_empty() or expected is not none or readings.chosen(none) is none
      expect meant.all(id => readings.options.any(it => it.entry.settles(Turn { id, number: 0 })))
    }
  }
}

test "a line that fits a bill and a payday equally well asks which" {
  var diary = simple_diary()
  diary.apply(:add(:payday, terms("Rent", 500_00, march(2))))
  expect meanings("rent", diary: diary) == "? pay 50000, all Rent"
}

test "pay is recognized, so that it isn't still expected" {
  expect meanings("got paid", today: march(11)) == "pay 100000"
  expect meanings("paycheck 980", today: march(11)) == "pay 98000, 1d, 7d"
  expect meanings("+990", today: march(11)) == "? pay 99000, in 99000"
  expect meanings("+20 gift", today: march(11)) == "in 2000"
}

test "of two paydays, a line takes the one that it names, or else the earlier" {
  var diary = simple_diary()
  diary.apply(:add(:payday, terms("Tips", 50_00, march(10), rhythm: :weekly)))
  expect meanings("paycheck", diary: diary, today: march(11)) == "pay 100000, pay 5000"
  expect meanings("got paid", diary: diary, today: march(11)) == "pay 5000, pay 100000"
}

table Payer | payday: Str | jotted: Str {
  employer  | "Target"    | "target"
  parent    | "Mom"       | "my mom"
  usual     | "Paycheck"  | "paycheck"
  any_pay   | "Paycheck"  | "pay"
  wages     | "Diner"     | "the wages"
}

table Phrasing | opening: Str | closing: Str | is_spending: Bool {
  bare         | ""           | ""           | false
  plus         | "+"          | ""           | false
  plus_paid    | "+"          | "paid"       | false
  paid         | "Paid"       | ""           | true
  spent        | "spent at"   | ""           | true
  bought       | "bought"     | ""           | true
  spent_last   | ""           | "spent:"     | true
  billed       | ""           | "BILL"       | true
}

type Percent = Int where 75 <= it <= 125
type NearDay = Int where -6 <= it <= 8

test "a line with a payday's name brings in pay unasked, unless it speaks of spending" (
  payer: Payer,
  pay: Dollars,
  percent: Percent?,
  due: NearDay,
) {
  var diary = Diary(800_00, march(-20))
  diary.apply(:add(:payday, terms(payer.payday, pay * 100, march(due), rhythm: :fortnightly)))
  amount = percent.map(it => plain(pay * it)) else ""
  for phrasing in Phrasing.all {
    text = "{phrasing.opening} {payer.jotted} {phrasing.closing} {amount}"
    readings = readings_of(text, diary, march(1))
    gained = readings.chosen(none)?.entry.signed_amount() else 0
    expect gained == if phrasing.is_spending { 0 } else { pay * (percent else 100) }
    expect readings.options[0].entry.kind is :pay(_)
  }
}

test "a purchase near a bill's day, with its name or its amount, may have been that bill" {
  var diary = simple_diary()
  diary.apply(:record(purchase("Rent", 500_00, march(-24))))
  diary.apply(:record(purchase("Landlord", 500_00, march(1))))
  diary.apply(:record(purchase("Tea", 2_00, march(1))))
  expect possible_payments(Plan(diary, march(1)).bills[0], diary).map(it => it.0) == [3]
}

test "the payment of a bill that was deleted may have paid the one that's listed in its place" {
  var diary = simple_diary()
  diary.apply(:record(rent_payment(500_00)))
  diary.apply(:remove(:bill, 1))
  diary.apply(:add(:bill, terms("Rent", 500_00, march(5))))
  expect possible_payments(Plan(diary, march(1)).bills[0], diary).map(it => it.0) == [2]
}

test "a purchase with just a bill's name may have paid it, but another bill's payment can't have" {
  var diary = simple_diary()
  diary.apply(:add(:bill, terms("Loan", 500_00, march(2))))
  diary.apply(:record(purchase("the rent", 480_00, march(1))))
  diary.apply(:record(diary.next_dues(:bill)[0].payment(march(1))))
  expect possible_payments(Plan(diary, march(1)).bills[0], diary).map(it => it.0) == [3]
}
