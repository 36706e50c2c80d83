// Offers to treat a recurring payment as a bill.
import locale
import ../rules/diary { Diary }
import ../rules/patterns { Pattern, find_patterns }
import ../state
import ./say

pub view Suggestions(diary: Diary) {
  live patterns = find_patterns(diary, state.today)

  for pattern in @patterns {
    (name, schedule) = (pattern.terms.name, pattern.terms.schedule)
    days = locale.list(pattern.seen_on.map(day => locale.date(day, :month_and_day)))
    how_often = "{if schedule.rhythm == :month_end { "on " } else { "" }}{schedule.rhythm.label.lower_ascii()}"
    <section class="panel nudge suggestion">
      <h2>"Is {name} a bill?"</h2>
      <p>
        "You paid it on {days}. Set aside " <strong>{say.money(pattern.terms.amount)}</strong>
        " {how_often}, next due {say.when(schedule.start)}?"
      </p>
      <div class="row">
        <AcceptButton pattern={pattern}/>
        <button
          class="ghost"
          aria-label="No, it isn't: {name}"
          on.click={state.apply(pattern.decline(), "{name} won't be suggested again.")}
        >
          "No, it isn't"
        </button>
      </div>
    </section>
  }
}

// app.stet lets only this view accept a pattern, so keep it to the one button.
view AcceptButton(pattern: Pattern) {
  name = pattern.terms.name

  <button
    aria-label="Make it a bill: {name}"
    on.click={state.apply(pattern.accept(), "{name} is now a bill.")}
  >
    "Make it a bill"
  </button>
}
