import ./helpers { march, purchase, simple_diary }

fn understood(pending: Pending, diary: Diary, offered: [Usual] = []) -> Understood {
  pending.source.understand(offered, diary, Plan(diary, march(1)))
}

fn without_rent() -> Diary {
  var diary = simple_diary()
  diary.apply(:remove(:bill, 1))
  diary
}

test "a line needs a choice once its bill has gone only if Add had held it back" {
  var pending = Pending(:line("landlord 500"))
  expect pending.reading(understood(pending, simple_diary())) is none
  expect pending.reading(understood(pending, without_rent()))?.entry.kind == :purchase(1)
  pending.refuse(understood(pending, simple_diary()))
  expect pending.reading(understood(pending, without_rent())) is none

  // Being refused for something else doesn't undo that.
  pending.refuse(:problem(Problem.no_amount))
  expect pending.reading(understood(pending, without_rent())) is none
}

test "a line that was refused for having no price needs no choice once it has one" {
  var pending = Pending(:line("a coffee")), diary = simple_diary()
  pending.refuse(understood(pending, diary))
  expect pending.attempt == :refused
  diary.apply(:record(purchase("Coffee", 4_00, march(1))))
  expect pending.reading(understood(pending, diary))?.entry.amount == 4_00
}

test "a tap that's pending always needs a choice, and is nothing while its usual isn't offered" {
  landlord = Usual { name_key: "landlord", name: "Landlord", price: 500_00, spread: 1 }
  var pending = Pending(:tap("landlord"))
  expect pending.reading(understood(pending, without_rent(), offered: [landlord])) is none
  pending.choice = Choice { kind: :purchase(1) }
  expect pending.reading(understood(pending, without_rent(), offered: [landlord]))?.entry.amount
    == 500_00
  expect understood(pending, without_rent()) is :blank
}
