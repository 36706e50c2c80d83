// Draws each day until payday as a jar.
import icons { Icon }
import locale
import time { Date }
import ../rules/plan { Plan }
import ../rules/schedule { shifted }
import ./say

pub view Days(plan: Plan) {
  // The scale leaves out a day that has gone over, which would make the others look empty.
  live fullest = List
      .filled_by(
        plan.days(),
        i => plan.allowances[i] + (if plan.allowances[i] > 0 { plan.used[i] } else { 0 }),
      )
      .max()
    else 0
  live longest = say.money((plan.allowances + plan.used).max() else 0).char_count()

  <section class="panel">
    <header>
      <h2>"The days ahead"</h2>
      <p class="legend">
        <span><i class="free"></i>"To spend"</span><span><i class="used"></i>"Already used"</span>
      </p>
    </header>
    <ol id="days" style.--amount-width="{@longest}ch">
      for i, allowance in plan.allowances key i {
        day = shifted(plan.today, i)
        used = plan.used[i]
        <li aria-current={if i == 0 { "date" }}>
          <span class="day">
            if i == 0 { "Today" } else { {short_date(day)} }
          </span>
          <div class="jar">
            <div class="free" style.height="{percent(allowance, @fullest)}%"></div>
            <div class="used" style.height="{percent(used, @fullest)}%"></div>
          </div>
          <span class="money">{say.money(allowance)}</span>
          if used > 0 { <span class="spent">"{say.money(used)} used"</span> }
          for bill in plan.bills if bill.day == day { <small>{bill.name}</small> }
        </li>
      }
      if plan.payday is some(payday) {
        <li>
          <span class="day">{short_date(payday)}</span>
          <div class="jar payday"><Icon name={icons.flag}/></div>
          <strong>"Payday"</strong>
        </li>
      }
    </ol>
  </section>
}

fn short_date(day: Date) -> Text { "{locale.date(day, :short_weekday)} {day.day}" }

// A full day leaves some air in its jar, and one that has gone over fills it.
fn percent(cents: Int, fullest: Int) -> Int { min(100, cents * 80 / max(1, fullest)) }
