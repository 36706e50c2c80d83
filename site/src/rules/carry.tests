import ./entry { Payment, Turn }
import ./helpers { march, terms }
import ./schedule { Rhythm }

fn rent_diary(amount: Amount = 100_00, rhythm: Rhythm = :weekly) -> Diary {
  var diary = Diary(500_00, march(1))
  diary.apply(:add(:bill, terms("Rent", amount, march(2), rhythm: rhythm)))
  diary
}

fn toward(number: Int, amount: Amount, settles: Bool) -> Entry {
  payment = Payment { turn: Turn { id: 0, number }, settles }
  Entry { day: march(1), note: "Rent", amount, kind: :bill(payment) }
}

fn carried(amount: Amount, diary: Diary = rent_diary()) -> List<Entry>? {
  Carry.of(diary.next_dues(:bill)[0], amount, diary)?.payments(march(1), false)
}

test "only what's over is carried, down to a cent" {
  expect carried(each(0, 99_99, 100_00)) is none
  expect carried(100_01) == [toward(0, 100_00, true), toward(1, 1, false)]
}

test "a payment reaches twelve turns at most" {
  expect carried(1200_00)?.size == 12
  expect carried(1200_01) is none
}

test "there's nothing to carry on to if the turns run out, or if none of them owes anything" {
  expect carried(150_00, diary: rent_diary(rhythm: :once)) is none
  expect carried(150_00, diary: rent_diary(amount: 0)) is none
}

type Dollars = Int where 0 <= it <= 120
type Standing = untouched | settled | part_paid(Dollars) | nothing_owing
type Standings = List<Standing> where it.size <= 16
type Paid = Int where 1 <= it <= 1400

test "a carried payment is handed out a dollar at a time, to the oldest turn that owes one" (
  standings: Standings,
  paid: Paid,
) {
  var diary = rent_diary(), owed = List<Int?>.filled(31, 100)
  for number, standing in standings {
    dollars = match standing {
      :untouched => continue
      :part_paid(part) => part
      :settled | :nothing_owing => 100
    }

    diary.apply(:record(toward(number, dollars * 100, standing == :settled)))
    owed[number] = if standing == :settled { none } else { max(0, 100 - dollars) }
  }

  // The turn that's being paid is settled, even if it has nothing owing.
  first = owed.find_where(it => it is not none) else panic("some turns are untouched")
  var given = Map.of([first], number => (number, 0))
  for _ in 0..paid {
    number = List
      .filled_by(owed.size, at => at)
      .first_where(at => (given.get(at) else 0) < (owed[at] else 0))
    given.get_or_insert(number else panic("the turns owe more than is paid"), 0) += 1
  }

  expected = given.map((number, dollars) => toward(number, dollars * 100, dollars == owed[number]))
  expect carried(paid * 100, diary: diary)
    == if 2 <= expected.size <= 12 { some(expected) } else { none }
}
