// The lemmas for with_bill_paid, in paying.stet. Each says what one more payment in the diary does
// to a fact that the plan is worked out from.
part of plan

// A bill's payment counts as no day's spending.
proof fn no_day_is_charged(entries: [Entry], payment: Entry, today: Date, days: Int) {
  require payment.kind is :bill(_)
  claim charges(entries + [payment], today, days) == charges(entries, today, days)
}

// It leaves every other turn open, such as those of the paydays.
proof fn others_stay_open(dues: [Due], entries: [Entry], payment: Entry) {
  require every due in dues { payment.turn() != due.turn }
  claim open_part(dues, entries + [payment]) == open_part(dues, entries)

  if dues.size > 0 { others_stay_open(dues[..dues.size - 1], entries, payment) }
}

// What's owed after it is what was owed before, less that payment. The next two are steps of this.
proof fn payments_count_in_turn(dues: [Due], entries: [Entry], payment: Entry) {
  claim open_part(dues, entries + [payment]) == open_part(open_part(dues, entries), [payment])

  if dues.last() is some(last) {
    earlier = dues[..dues.size - 1]
    payments_count_in_turn(earlier, entries, payment)
    open_parts_join(earlier, [last], entries + [payment])
    open_parts_join(earlier, [last], entries)
    open_parts_join(open_part(earlier, entries), open_part([last], entries), [payment])
    one_payment_counts_last(last, entries, payment)
  }
}

proof fn one_payment_counts_last(due: Due, entries: [Entry], payment: Entry) {
  claim open_part([due], entries + [payment]) == open_part(open_part([due], entries), [payment])
}

proof fn open_parts_join(first: [Due], second: [Due], entries: [Entry]) {
  claim open_part(first + second, entries) == open_part(first, entries) + open_part(second, entries)
}
