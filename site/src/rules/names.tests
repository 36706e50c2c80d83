// How a line's other words, and the marks in it or in a name, count when names are compared.
import ./diary { Diary }
import ./entry { Turn }
import ./helpers { march, purchase, simple_diary, terms }
import ./matching { possible_payments }
import ./plan { Plan }
import ./readings { meanings, readings_of }

table Extra   | words: Str    | is_other_word: Bool {
  thing       | "case"        | true
  month       | "march"       | true
  inside_name | "ent"         | true
  not_ascii   | "чехол"       | true
  numbered    | "no.2"        | true
  pay         | "Pay"         | false
  paid        | "paid the"    | false
  bill        | "for my bill" | false
  spent       | "spent on"    | false
  sign        | "&"           | false
  day         | "yesterday"   | false
}

type Extras = List<Extra> where it.size <= 2

test "a line with what's owed settles a bill unasked just if it has no other word" (
  before: Extras,
  after: Extras,
) {
  (name, jotted) = each(
    ("Rent", "rent"),
    ("Car insurance", "insurance"),
    ("Dr. Lee", "dr. lee"),
    ("USA Today", "usa today"),
  )
  extras = before + after

  // A line has one day, so a second is just a word.
  if extras.count(it => it == :day) + (if name == "USA Today" { 1 } else { 0 }) > 1 { return }
  var diary = Diary(800_00, march(-20))
  diary.apply(:add(:bill, terms(name, 90_00, march(5))))
  words = before.map(it => "{it.words}") + ["{jotted} 90.00"] + after.map(it => "{it.words}")
  readings = readings_of(words.join(" "), diary, march(1))
  expect readings.options[0].entry.settles(Turn { id: 0, number: 0 })
  expect (readings.chosen(none) is none) == extras.any(it => it.is_other_word)
}

const marks: List<Text> = ["(", ")", "[", "]", "\{", "}", ";", "'", `"`, "‘", "’", "“", "”"]

type Marking = List<(u8, u8)> where it.size <= 3

// Puts marks anywhere in some plain words, or between them.
fn marked(words: Str, marking: Marking) -> Text {
  var pieces = words.char_list().map(char => "{char}")
  for (place, mark) in marking {
    pieces.insert(place % (pieces.size + 1), marks[mark % marks.size])
  }

  pieces.join("")
}

fn with_loan(name: Str) -> Diary {
  var diary = simple_diary()
  diary.apply(:add(:bill, terms(name, 60_00, march(8))))
  diary
}

test "marks in a line or in a bill's name change nothing about how it's read" (
  in_line: Marking,
  in_name: Marking,
) {
  name = marked("Moms loan", in_name)
  for note in ["moms loan", "paid the moms loan", "loan", "old moms loan", "moms gift", "gift"] {
    for amount in ["30", "60", "70"] {
      expect meanings("{marked(note, in_line)} {amount}", diary: with_loan(name))
        == meanings("{note} {amount}", diary: with_loan("Moms loan")).replace("Moms loan", name)
    }
  }
}

test "marks in a name don't hide a purchase that may have paid the bill" (
  in_note: Marking,
  in_name: Marking,
) {
  var diary = with_loan(marked("Moms loan", in_name))
  diary.apply(:record(purchase(marked("moms loan", in_note), 30_00, march(1))))
  expect possible_payments(Plan(diary, march(1)).bills[1], diary).map(it => it.0) == [3]
}

test "a payday's name is compared with its marks" {
  var diary = simple_diary()
  diary.apply(:add(:payday, terms("Joe's", 50_00, march(2))))
  expect meanings("joe's 50", diary: diary) == "pay 5000, 1d, 7d"
  expect meanings("joes 50", diary: diary) == "1d, 7d"
}
