// Words the question about how to count a line or a tap, and each choice that answers it.
import locale
import ../rules/diary { Diary }
import ../rules/readings { Choice, Reading, Readings }
import ./say

pub view Question(readings: Readings, diary: Diary) {
  <p class="question" role="status">{question(readings, diary)}</p>
}

pub view Choices(options: [Reading], chosen: Choice?, on.pick: Choice) {
  has_bill = options.any(option => option.entry.kind is :bill(_))

  <div class="chips" role="group" aria-label="How to count it">
    for i, option in options key i {
      <button
        type="button"
        class="plain chip"
        aria-pressed={chosen == option.choice()}
        on.click={on.pick(option.choice())}
      >
        {label(option)}
        if has_bill and option.entry.kind is :purchase(_) {
          " (a purchase, leaving the bill unpaid)"
        }
      </button>
    }
  </div>
}

fn question(readings: Readings, diary: Diary) -> Text {
  doubt = readings.doubt else return "Choose how to count it."
  names = Set.of([doubt.name] + readings.rivals.map(it => it.name)).keys()
  plain = "This looks like {locale.list(names, list_type: :disjunction)}. Choose how to count it."
  if names.size > 1 { return plain }
  last = doubt.last_settled else return plain
  outcome = if diary.was_skipped_on(doubt.side, doubt.id, last) { "skipped" } else { "last paid" }
  "{doubt.name} was {outcome} {say.on_day(last)}. Choose how to count this one."
}

fn label(reading: Reading) -> Text {
  turn = if reading.due is some(due) { "{due.name} due {say.when(due.day)}" } else { "" }
  if reading.carry is some(carry) {
    return "Pays {turn}, and carries the rest {say.reach(carry)}"
  }

  match reading.entry.kind {
    :purchase(1) => "All on that day"
    :purchase(7) => "Across a week"
    :purchase(days) => "Across {days} days"
    :bill(payment) => if payment.settles { "Settles {turn}" } else { "Part of {turn}" }
    :pay(_) => turn
    :income => "Extra money in"
  }
}
