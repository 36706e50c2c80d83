import ./helpers {
  date, first_pay, march, march_rent, purchase, rent_payment, rent_settled_twice, simple_diary,
  terms,
}

fn next_rent(diary: Diary) -> Text {
  rent = diary.bills.get(march_rent.id) else return "no bill"
  due = rent.next_due(march_rent.id, diary.entries.values()) else return "nothing due"
  "{due.amount} on {due.day}"
}

test "the money left follows what's spent and what comes in" {
  var diary = simple_diary()
  diary.apply(:record(purchase("coffee", 4_50, march(1))))
  diary.apply(:record(purchase("groceries", 70_00, march(1), days: 7)))
  diary.apply(:record(Entry { day: march(1), note: "gift", amount: 20_00, kind: :income }))
  expect diary.money_left() == 745_50
}

test "a new balance includes all that came before it" {
  var diary = simple_diary()
  diary.apply(:record(purchase("coffee", 4_50, march(1))))
  diary.apply(:recount(700_00, march(2)))
  expect diary.money_left() == 700_00
  diary.apply(:erase(2))
  diary.apply(:record(purchase("lunch", 10_00, march(2))))
  expect diary.money_left() == 690_00
}

test "a bill can't be paid twice" {
  var diary = simple_diary()
  diary.apply(:record(rent_payment(500_00)))
  expect diary.apply(:record(rent_payment(500_00))) fails Refusal.already_settled
  diary.apply(:record(purchase("coffee", 4_50, march(1))))
  expect diary.apply(:correct(3, rent_payment(500_00))) fails Refusal.already_settled
  expect diary.money_left() == 295_50
}

test "deleting a payment brings its bill back" {
  var diary = simple_diary()
  diary.apply(:record(rent_payment(500_00)))
  expect next_rent(diary) == "50000 on 2027-04-05"
  diary.apply(:erase(2))
  expect next_rent(diary) == "50000 on 2027-03-05"
}

test "a part payment leaves the rest owing" {
  var diary = simple_diary()
  diary.apply(:record(rent_payment(200_00, settles: false)))
  expect next_rent(diary) == "30000 on 2027-03-05"
}

test "a part payment can still be corrected once its bill is settled" {
  var diary = simple_diary()
  diary.apply(:record(rent_payment(200_00, settles: false)))
  diary.apply(:record(rent_payment(300_00)))
  diary.apply(:correct(2, rent_payment(210_00, settles: false)))
  expect diary.money_left() == 290_00
}

test "a part payment can be made to settle its bill, unless another payment does" {
  var diary = simple_diary()
  diary.apply(:record(rent_payment(200_00, settles: false)))
  diary.apply(:record(rent_payment(300_00)))
  expect diary.apply(:correct(2, rent_payment(200_00))) fails Refusal.already_settled
  diary.apply(:correct(3, rent_payment(310_00)))
  diary.apply(:erase(3))
  diary.apply(:correct(2, rent_payment(200_00)))
  expect next_rent(diary) == "50000 on 2027-04-05"
}

test "a paid bill stays paid when its date or its amount is changed" {
  var diary = simple_diary()
  diary.apply(:record(rent_payment(500_00)))
  diary.apply(:revise(:bill, 1, terms("Rent", 550_00, date("2027-04-05"))))
  expect next_rent(diary) == "55000 on 2027-04-05"
  diary.apply(:revise(:bill, 1, terms("Rent", 550_00, date("2027-04-01"))))
  expect next_rent(diary) == "55000 on 2027-04-01"
}

test "a turn that was paid ahead follows a small move of its bill, and stops a large one" {
  var diary = simple_diary()
  april = Payment { turn: Turn { id: 1, number: 1 }, settles: each(true, false) }
  diary.apply(:record(Entry { ..rent_payment(200_00), kind: :bill(april) }))
  day = each(6, 19, 20, 36)
  change = Change.revise(:bill, 1, terms("Rent", 500_00, march(day)))
  if day >= 20 {
    expect diary.apply(change) fails Refusal.paid_ahead
    return
  }

  diary.apply(change)
  diary.apply(:record(rent_payment(500_00)))
  owed = if april.settles { "50000 on 2027-05" } else { "30000 on 2027-04" }
  expect next_rent(diary) == "{owed}-{day.zero_pad(2)}"
}

test "what has been deleted can't be changed" {
  var diary = simple_diary()
  diary.apply(:remove(:bill, 1))
  expect diary.apply(:revise(:bill, 1, terms("Rent", 1, march(5)))) fails Refusal.gone
  expect diary.apply(:correct(7, purchase("tea", 1, march(1)))) fails Refusal.gone
}

test "an old diary that settled a bill twice is read with the first payment as a part" {
  var diary = simple_diary()
  diary.apply(:record(rent_payment(200_00, settles: false)))
  diary.apply(:record(rent_payment(300_00)))
  expect json.try_decode<Diary>(rent_settled_twice) == diary

  // It's still written as that version wrote it, with the switch for evening added.
  expect json.encode(diary).replace(`"settles":false`, `"settles":true`)
    == rent_settled_twice.replace(`"next_id"`, `"is_evened":false,"next_id"`)
}

test "pay that a backup has twice keeps its money, and settles its turn once" {
  text = rent_settled_twice.replace(
    `"bill":{"turn":{"id":1,"number":0},"settles":true}`,
    `"pay":{"id":0,"number":0}`,
  )
  diary = json.decode<Diary>(text)
  expect diary.entries.values().map(entry => entry.kind) == [:income, :pay(first_pay)]
  expect diary.money_left() == 1300_00
}

test "a backup is refused if its ids could clash" {
  (sound, unsound) = each((`[3,`, `[4,`), (`[[1,`, `[[4,`), (`[[0,`, `[[4,`), (`[[0,`, `[[1,`))
  expect json.try_decode<Diary>(rent_settled_twice.replace(sound, unsound)) is none
}

test "evening is off in new and older diaries, and is saved with the rest" {
  expect not simple_diary().is_evened
  var diary = json.decode<Diary>(rent_settled_twice)
  expect not diary.is_evened
  for is_on in [true, false] {
    diary.apply(:set_evened(is_on))
    expect json.decode<Diary>(json.encode(diary)).is_evened == is_on
  }
}
