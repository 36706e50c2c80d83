// Lists the bills that money is reserved for, and the pay that's waiting to be confirmed.
import time { Date }
import ../rules/diary { Diary }
import ../rules/plan { Plan, awaited_pay }
import ../rules/regular { Due }
import ../state
import ./regulars { AddButton }
import ./say
import ./settle { AlreadyJotted, SettleButton }

pub view SetAside(diary: Diary, plan: Plan) {
  live reserved = plan.reserved_bills()

  <section class="panel">
    <header><h2>"Set aside"</h2><AddButton side={:bill}/></header>
    if diary.bills.is_empty() {
      <p class="muted">"Add your rent and other bills, so that today's number allows for them."</p>
    } else if plan.bills.is_empty() and plan.later_bills.is_empty() {
      <p class="muted">"Nothing more is due for now."</p>
    }
    <ul class="rows" id="set-aside" tabindex="-1">
      for bill in plan.bills.sorted_by(due => due.day) {
        is_late = bill.day < plan.today
        <li>
          <div>
            <strong>{bill.name}</strong>
            <small class.late={is_late}>
              "{if is_late { "Was due" } else { "Due" }} {say.when(bill.day)}"
            </small>
            <AlreadyJotted diary={diary} bill={bill}/>
          </div>
          <span class="money">{say.money(bill.amount)}</span>
          <SettleButton diary={diary} side={:bill} due={bill}/>
        </li>
      }
      for part in plan.later_bills {
        <li>
          <div>
            <strong>"Toward {part.name}"</strong>
            <small>"Due {say.when(part.day)}. Your pay won't cover this much of it."</small>
            for bill in @reserved if bill.turn == part.turn {
              <AlreadyJotted diary={diary} bill={bill}/>
            }
          </div>
          <span class="money">{say.money(part.amount)}</span>
        </li>
      }
    </ul>
  </section>
}

pub view AwaitedPay(diary: Diary) {
  live dues = awaited_pay(diary, state.today)

  if @dues.is_empty() { return }
  <section class="panel nudge">
    <h2>"Has your pay come in?"</h2>
    <p>{reminder(@dues, diary.balance_day)}</p>
    <ul class="rows" id="awaited">
      for due in @dues {
        <li>
          <div><strong>{due.name}</strong><small>"Due {say.when(due.day)}"</small></div>
          <span class="money">{say.money(due.amount)}</span>
          <SettleButton diary={diary} side={:payday} due={due}/>
        </li>
      }
    </ul>
  </section>
}

fn reminder(dues: [Due], balance_day: Date) -> Text {
  if dues.all(due => due.day > balance_day) { return "Your number leaves it out until you say so." }
  may_have = "The balance you gave {say.on_day(balance_day)} may already have"
  if dues.all(due => due.day <= balance_day) {
    return "{may_have} it. Press “Got it” to say whether it does."
  }

  "{may_have} the pay that was due by then. Later pay counts once you say so."
}
