// The switch that evens out the paychecks, and what that keeps.
import ../rules/diary { Diary }
import ../rules/plan { Plan, look_ahead }
import ../state
import ./say

pub view EveningSwitch(diary: Diary, plan: Plan) {
  live note = if diary.is_evened {
    explain(plan)
  } else {
    offer(plan.evened(look_ahead(diary, plan.today)))
  }

  fn set(is_on: Bool) {
    state.apply([:set_evened(is_on)], "Evening out is {if is_on { "on" } else { "off" }}.")
  }

  <section class="panel evening" class.nudge={plan.is_warned()}>
    <label>
      <input
        type="checkbox"
        role="switch"
        aria-describedby="evening"
        checked={diary.is_evened}
        on.change={set(checked)}
      />
      "Even out my paychecks"
    </label>
    <p id="evening" aria-live="polite" class={if plan.is_warned() { "warning" } else { "muted" }}>
      {@note}
    </p>
  </section>
}

fn offer(evened: Plan) -> Text {
  if evened.kept == 0 { "" } else { "It would keep {say.money(evened.kept)} for later." }
}

fn explain(plan: Plan) -> Text {
  level = plan.evening?.level else return "Nothing is kept, since no later payday is listed."
  until = say.date(level.until)
  if level.lacking > 0 {
    beyond = if plan.shortfall > 0 { ", on top of the shortfall" } else { "" }
    return "Even if you spend nothing, you'll lack {say.money(level.lacking)} by {until}{beyond}."
  }

  if plan.kept == 0 { return "Nothing is kept for now." }
  kept = "{say.money(plan.kept)} is kept for later, to last until {until}."
  bill = plan.bill_kept_for() else return kept
  "{kept} The largest bill until then is {bill.name}, {say.money(bill.amount)} due {say.when(bill.day)}."
}
