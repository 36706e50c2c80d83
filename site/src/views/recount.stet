// Brings the money left into line with the bank, when something has gone unjotted.
import time { Date }
import ../rules/diary { Change, Diary }
import ../rules/entry { Turn }
import ../rules/money { Balance, read_balance }
import ../rules/plan { Plan, awaited_pay }
import ../rules/regular { Due }
import ../rules/schedule { shifted }
import ../state
import ./inputs { Complaint, FormDialog, MoneyField }
import ./say

// Pay often lands early when its day is a holiday or in a weekend.
const days_pay_may_be_early = 3

pub view RecountButton(diary: Diary, plan: Plan) {
  var is_open = false

  <p><button class="link" on.click={@is_open = true}>"My bank says otherwise"</button></p>
  if @is_open {
    <Recount diary={diary} plan={plan} on.close={@is_open = false}/>
  }
}

view Recount(diary: Diary, plan: Plan, on.close) {
  var typed = ""
  var ticked = List<Turn>()
  var complaint = ""

  // If the new balance reflects one of these and it stays open, it will be counted twice.
  live bills = plan.reserved_bills().sorted_by(due => due.day)
  live pay = awaited_pay(diary, shifted(plan.today, days_pay_may_be_early))

  fn tick(turn: Turn, is_on: Bool) {
    if is_on { @ticked.push(turn) } else { @ticked.retain(other => other != turn) }
  }

  fn save() {
    balance = inputs.balance_from(@typed)
    changes = recounting(balance, plan.today, @bills, @pay, @ticked)
    state.apply(changes, "Your money left is now {say.money(balance)}.")
    on.close()
  }

  <FormDialog
    title="Match your bank"
    on.close={on.close()}
    on.submit={save() catch mistake { @complaint = mistake.message }}
  >
    <MoneyField
      label="Money you have now"
      text={edit @typed}
      hint={compare(@typed, plan.money_left)}
      inputmode="text"
    />
    if not (@bills + @pay).is_empty() {
      <fieldset>
        <legend>"Tick any that have already gone through"</legend>
        for due in @bills + @pay {
          <label>
            <input
              type="checkbox"
              checked={@ticked.has(due.turn)}
              on.change={tick(due.turn, checked)}
            />
            "{due.name}, {say.money(due.amount)}, due {say.when(due.day)}"
          </label>
        }
      </fieldset>
    }
    <Complaint text={@complaint}/>
  </FormDialog>
}

fn recounting(
  balance: Balance,
  today: Date,
  bills: [Due],
  pay: [Due],
  ticked: [Turn],
) -> List<Change> {
  // The recount comes last, so nothing that's ticked comes out of the new balance.
  claim result.last() == Change.recount(balance, today)
  claim every change in result { change is :record(_) | :recount(_, _) }

  var changes = List<Change>()
  for due in bills {
    if ticked.has(due.turn) { changes.push(:record(due.payment(min(due.day, today)))) }
  }

  for due in pay {
    if ticked.has(due.turn) { changes.push(:record(due.arrival(min(due.day, today)))) }
  }

  changes.push(:recount(balance, today))
  changes
}

fn compare(typed: Str, money_left: Int) -> Text {
  difference = (read_balance(typed) else money_left) - money_left
  if difference == 0 { return "Your diary says {say.money(money_left)}." }
  direction = if difference > 0 { "more" } else { "less" }
  "That's {say.money(difference.abs())} {direction} than your diary says."
}
