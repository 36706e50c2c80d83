// The dialog that marks a bill as paid, or pay as received.
import time { Date }
import ../rules/carry { Carry }
import ../rules/diary { Answer, Diary, Side }
import ../rules/entry { Entry }
import ../rules/matching { possible_payments }
import ../rules/money { Amount, plain, read_amount }
import ../rules/readings { Reading }
import ../rules/regular { Due }
import ../state
import ./inputs { Complaint, FormDialog, InBalanceField, Mistake, MoneyField }
import ./say

pub view SettleButton(diary: Diary, side: Side, due: Due) {
  var is_open = false
  live verb = if side == :bill { "Mark paid" } else { "Got it" }

  <button
    class="small"
    aria-label="{@verb}: {due.name} due {say.when(due.day)}"
    on.click={@is_open = true}
  >
    {@verb}
  </button>
  if @is_open {
    <Settle diary={diary} side={side} due={due} on.close={@is_open = false}/>
  }
}

view Settle(diary: Diary, side: Side, due: Due, on.close) {
  var amount = plain(due.amount)
  var day: Date? = state.today
  var is_all = false
  var is_carried = false
  var answer: Answer? = none
  var complaint = ""

  live typed = read_amount(@amount) else due.amount
  live rest = due.amount - @typed
  live carry = Carry.of(due, @typed, diary)

  fn entry(cents: Amount, on_day: Date, is_whole: Bool) -> Entry {
    // For a bill, this is a payment toward its turn, so the proof about paying covers it.
    claim result.turn() == due.turn and result.amount == cents
    claim (result.kind is :bill(_)) == (side == :bill)

    match side {
      :bill => due.payment(on_day, amount: cents, is_all: is_whole)
      :payday => due.arrival(on_day, amount: cents)
    }
  }

  fn save() {
    cents = inputs.amount_from(@amount, "the amount")
    on_day = inputs.past_day_from(@day)
    carried = if @is_carried { @carry } else { none }
    reading = Reading { entry: entry(cents, on_day, @is_all), due, carry: carried }
    entries = reading.entries(diary, @answer)
      else fail Mistake { message: "Say whether that balance already has it." }
    state.record(entries, "Added {due.name}, {say.money(cents)}.")
    on.close()
  }

  <FormDialog
    title="{due.name}, due {say.when(due.day)}"
    on.close={on.close()}
    on.submit={save() catch mistake { @complaint = mistake.message }}
  >
    <div class="pair">
      <MoneyField label="Amount" text={edit @amount}/>
      <label>"Paid on" <input type="date" value={edit @day}/></label>
    </div>
    if side == :bill and @rest > 0 {
      <label>
        <input type="checkbox" checked={edit @is_all}/>
        "That was all of it, so free the other {say.money(@rest)}"
      </label>
    }
    if @carry is some(carry) {
      <label>
        <input type="checkbox" checked={edit @is_carried}/>
        "Carry the other {say.money(0 - @rest)} {say.reach(carry)}"
      </label>
    }
    <InBalanceField
      diary={diary}
      entry={entry(@typed, @day else state.today, @is_all)}
      answer={edit @answer}
    />
    <Complaint text={@complaint}/>
    view extra_button() {
      <button
        type="button"
        class="ghost aside"
        on.click={state.apply(
          [:record(entry(0, state.today, true))],
          "Skipped {due.name} this time.",
        )}
      >
        "Skip this one"
      </button>
    }
  </FormDialog>
}

// A purchase that was really this bill would otherwise count twice.
pub view AlreadyJotted(diary: Diary, bill: Due) {
  fn link(id: Int, entry: Entry, is_all: Bool = false) {
    kind = bill.payment(entry.day, amount: entry.amount, is_all: is_all).kind
    payment = Entry { ..entry, kind }
    state.apply([:correct(id, payment)], "{entry.note} now counts toward your {bill.name} bill.")
  }

  (id, entry) = possible_payments(bill, diary).last() else return

  <small>
    "Was it “{entry.note}”, {say.money(entry.amount)} {say.on_day(entry.day)}? "
    if entry.amount < bill.amount {
      <YesButton share="part of " name={bill.name} on.click={link(id, entry)}/>
      " · "
      <YesButton share="all of " name={bill.name} on.click={link(id, entry, is_all: true)}/>
    } else {
      <YesButton name={bill.name} on.click={link(id, entry)}/>
    }
  </small>
}

view YesButton(share: Str = "", name: Str, on.click) {
  <button class="link" aria-label="Yes, that paid {share}{name}" on.click={on.click()}>
    "Yes, that paid {share}it"
  </button>
}
