// The one number, and a sentence that explains it.
import ../rules/plan { Plan }
import ./say

pub view Headline(plan: Plan) {
  live figure = say.money(plan.left_today())
  live whole_day = plan.left_today() + plan.used[0]
  live percent_left = if @whole_day == 0 { 0 } else { plan.left_today() * 100 / @whole_day }

  <section class="headline" class.over={plan.overspent() > 0} class.short={plan.shortfall > 0}>
    // The sun sets as the day's money goes.
    <div class="sky">
      <div class="sun" style.translate="0 {(100 - @percent_left) * 9 / 10}%"></div>
      <h1>"Left today"</h1>
      <p id="left-today" aria-live="polite" style.--length={@figure.char_count()}>{@figure}</p>
      <p id="explanation">{explain(plan)}</p>
    </div>
    <dl>
      if plan.allowances.get(1) is some(tomorrow) {
        <div><dt>"Tomorrow"</dt><dd id="tomorrow">{say.money(tomorrow)}</dd></div>
      }
      if plan.payday is some(payday) {
        <div><dt>"Payday"</dt><dd id="payday">{say.date(payday)}</dd></div>
        <div><dt>"To go"</dt><dd id="to-go">{plan.days().with_noun("day", "days")}</dd></div>
      } else {
        <div>
          <dt>"No payday is listed"</dt><dd id="to-go">"Planned over {plan.days()} days"</dd>
        </div>
      }
    </dl>
  </section>
}

fn explain(plan: Plan) -> Text {
  used = plan.used[0]
  if plan.shortfall > 0 {
    if plan.reserved() == 0 { return "You're {say.money(plan.shortfall)} overdrawn." }
    return "You're {say.money(plan.shortfall)} short of covering your bills."
  }

  if plan.overspent() > 0 {
    over = "You went {say.money(plan.overspent())} over."
    return if plan.is_warned() { over } else { "{over} The days ahead make up for it." }
  }

  if used > 0 {
    return "{say.money(used)} of today's {say.money(used + plan.left_today())} is used."
  }

  if plan.left_today() == 0 {
    if plan.kept > 0 { return "All that you could spend is kept for later." }
    return "There's nothing to spare until more comes in."
  }

  var held = List<Text>()
  if plan.reserved() > 0 {
    held.push("{say.money(plan.reserved())} set aside for bills")
  }

  if plan.kept > 0 { held.push("{say.money(plan.kept)} kept for later") }
  if held.is_empty() { return "No bills are set aside." }
  "Yours to spend, with {held.join(" and ")}."
}
