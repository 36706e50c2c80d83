// The dialog that corrects or deletes an entry.
import icons { Icon }
import time { Date }
import ../rules/diary { Diary }
import ../rules/entry { Entry, Kind, Payment, Spread }
import ../rules/money { plain }
import ../state
import ./inputs { Complaint, FormDialog, InBalanceBox, Mistake, MoneyField }
import ./say

pub view EditEntryButton(diary: Diary, id: Int) {
  var is_open = false

  entry = diary.entries.get(id) else return

  <button
    class="ghost icon"
    aria-label="Edit {entry.note}, {say.when(entry.day)}"
    on.click={@is_open = true}
  >
    <Icon name={icons.pencil}/>
  </button>
  if @is_open {
    <EditEntry diary={diary} id={id} entry={entry} on.close={@is_open = false}/>
  }
}

view EditEntry(diary: Diary, id: Int, entry: Entry, on.close) {
  var note = entry.note
  var amount = plain(entry.amount)
  var day: Date? = entry.day
  var spread: Spread? = if entry.kind is :purchase(days) { days } else { none }
  var settles = entry.kind is :bill(payment) and payment.settles
  var chosen_in_balance: Bool? = none
  var complaint = ""

  live in_balance_box =
    diary.checkbox_for_correction(entry, @day else entry.day, @chosen_in_balance)

  fn save() {
    kind: Kind = match entry.kind {
      :purchase(_) => :purchase(@spread else fail Mistake { message: "Choose from 1 to 366 days." })
      :bill(payment) => :bill(Payment { ..payment, settles: @settles })
      :pay(_) | :income => entry.kind
    }

    corrected = Entry {
      note: inputs.name_from(@note),
      amount: inputs.amount_from(@amount, "the amount"),
      day: inputs.past_day_from(@day),
      kind,
      is_in_balance: @in_balance_box == true,
    }

    if state.apply([:correct(id, corrected)], "Saved {corrected.note}.") { on.close() }
  }

  <FormDialog
    title="Edit this entry"
    on.close={on.close()}
    on.submit={save() catch mistake { @complaint = mistake.message }}
  >
    <div class="pair">
      <label>"Name" <input autocomplete="off" value={edit @note}/></label>
      <MoneyField label="Amount" text={edit @amount}/>
    </div>
    <div class="pair">
      <label>"Date" <input type="date" value={edit @day}/></label>
      if entry.kind is :purchase(_) {
        <label>"Days it counts across" <input inputmode="numeric" value={edit @spread}/></label>
      }
    </div>
    if entry.kind is :bill(_) {
      <label><input type="checkbox" checked={edit @settles}/>"This settles the bill"</label>
    }
    if @in_balance_box is some(is_on) {
      <InBalanceBox diary={diary} is_on={is_on} on.toggle={@chosen_in_balance = value}/>
    }
    <Complaint text={@complaint}/>
    view extra_button() {
      <button
        type="button"
        class="ghost aside"
        on.click={state.apply([:erase(id)], "Deleted {entry.note}.")}
      >
        "Delete"
      </button>
    }
  </FormDialog>
}
