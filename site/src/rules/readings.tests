import ./helpers { march, purchase, rent_payment, simple_diary, terms }
import ./matching { possible_payments }
import ./plan { Plan }

// Lists a line's readings, with a question mark in front if the person has to choose.
fn meanings(text: Str, diary: Diary = simple_diary(), today: Date = march(1)) -> Text {
  readings = Readings(text, diary, today)
  labels = readings.options.map(option => match option.entry.kind {
    :purchase(days) => "{days}d"
    :bill(payment) => "{if payment.settles { "all" } else { "part" }} {option.entry.note}"
    :pay(_) => "pay {option.entry.amount}"
    :income => "in {option.entry.amount}"
  })

  (if readings.chosen(none) is none { "? " } else { "" }) + labels.join(", ")
}

test "a purchase counts on its day, unless it's spread" {
  expect meanings("coffee 4") == "1d, 7d"
  expect meanings("food 60 over 3 days") == "3d"
  expect meanings("coffee") fails Problem.no_amount
}

test "a line that names a bill pays it" {
  expect meanings(each("rent 500", "paid the RENT 510", "march rent 500")) == "all Rent, 1d, 7d"
  expect meanings("paid rent") == "all Rent"
}

test "a line that only looks like a bill is asked about" {
  expect meanings(each("landlord 500", "flat rent 505", "rent 900")) == "? all Rent, 1d, 7d"
  expect meanings("rent 450") == "? all Rent, part Rent, 1d, 7d"
  expect meanings("rent 500 over a week") == "? all Rent, 7d"
  expect meanings("rent 500 feb 5") == "? all Rent, 1d, 7d"
}

test "a passing likeness doesn't get in the way" {
  expect meanings("rent bike 12") == "1d, 7d, all Rent, part Rent"
  expect meanings("+500 rent") == "in 50000"
}

test "a bill that has just been paid isn't paid again without asking" {
  var diary = simple_diary()
  diary.apply(:record(rent_payment(500_00)))
  expect meanings("rent 500", diary: diary) == "? all Rent, 1d, 7d"
  expect meanings("rent 500", diary: diary, today: march(31)) == "all Rent, 1d, 7d"
}

test "nor is a one-off bill" {
  var diary = simple_diary()
  diary.apply(:add(:bill, terms("Dentist", 80_00, march(2), rhythm: :once)))
  diary.apply(:record(Readings("dentist", diary, march(1)).options[0].entry))
  expect meanings("dentist 80", diary: diary) == "? 1d, 7d"
  expect meanings("dentist 80", diary: diary, today: march(20)) == "1d, 7d"
}

test "pay is recognized, so that it isn't still expected" {
  expect meanings("got paid", today: march(11)) == "pay 100000"
  expect meanings("paycheck 980", today: march(11)) == "pay 98000, 1d, 7d"
  expect meanings("+990", today: march(11)) == "? pay 99000, in 99000"
  expect meanings("+20 gift", today: march(11)) == "in 2000"
}

test "a purchase from before the balance was given is taken to be in it" {
  expect Readings("tea 2 yesterday", simple_diary(), march(1)).options[0].entry.is_in_balance
  expect not Readings("tea 2 yesterday", simple_diary(), march(2)).options[0].entry.is_in_balance
}

test "a purchase near a bill's day, with its name or its amount, may have been that bill" {
  var diary = simple_diary()
  diary.apply(:record(purchase("Rent", 500_00, march(-24))))
  diary.apply(:record(purchase("Landlord", 500_00, march(1))))
  diary.apply(:record(purchase("Tea", 2_00, march(1))))
  expect possible_payments(Plan(diary, march(1)).bills[0], diary).map(it => it.0) == [3]
}

test "so may the payment of a bill that was deleted and then listed again" {
  var diary = simple_diary()
  diary.apply(:record(rent_payment(500_00)))
  diary.apply(:remove(:bill, 1))
  diary.apply(:add(:bill, terms("Rent", 500_00, march(5))))
  expect possible_payments(Plan(diary, march(1)).bills[0], diary).map(it => it.0) == [2]
}
