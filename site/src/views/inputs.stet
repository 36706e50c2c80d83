// The fields that several forms share, and the checks on what's typed in them.
import time { Date }
import unicode
import widgets/dialog
import ../rules/diary { Answer, Diary }
import ../rules/entry { Entry }
import ../rules/money { Amount, Balance, read_amount, read_balance }
import ../rules/schedule { Rhythm, Schedule }
import ../state
import ./say

pub data Mistake { message: Text }

pub fn name_from(text: Str) -> Text {
  name = unicode.trim(text)
  if name.is_empty() { fail Mistake { message: "Give it a name." } }
  name
}

pub fn amount_from(text: Str, what: Str) -> Amount {
  read_amount(text) else fail Mistake { message: "Enter {what} as a number, such as 45.50." }
}

pub fn balance_from(text: Str) -> Balance {
  read_balance(text)
    else fail Mistake { message: "Enter the money you have as a number, such as 820.50." }
}

pub fn nearby_day_from(typed: Date?, what: Str) -> Date {
  if typed is some(day) and time.days_between(state.today, day).abs() <= 366 { return day }
  fail Mistake { message: "Choose {what}, within a year of today." }
}

pub fn schedule_from(start: Date, rhythm: Rhythm) -> Schedule {
  schedule = Schedule { start, rhythm }
  if schedule.has_its_start() { return schedule }
  fail Mistake {
    message: "“{rhythm.label}” doesn't fall on {say.date(start)}. Change the date, or how often.",
  }
}

pub fn past_day_from(typed: Date?) -> Date {
  if typed is some(day) and day <= state.today { return day }
  fail Mistake { message: "Choose today or an earlier day." }
}

pub view MoneyField(label: Str, edit text: Text, hint: Str = "", ...input) {
  <label>
    {label}
    <input
      aria-label={label}
      inputmode="decimal"
      autocomplete="off"
      placeholder="0.00"
      value={edit @text}
      ...
    />
    if hint != "" { <small>{hint}</small> }
  </label>
}

pub view RhythmField(edit rhythm: Rhythm) {
  <label>
    "How often"
    <select value={edit @rhythm}>
      for choice in Rhythm.all { <option value={choice.name}>{choice.label}</option> }
    </select>
  </label>
}

pub view Complaint(text: Str) {
  if text != "" { <p class="alert danger" role="alert">{text}</p> }
}

// For a new entry, this is a question that has to be answered, a checkbox, or nothing.
pub view InBalanceField(diary: Diary, entry: Entry, edit answer: Answer?) {
  live is_in_balance = diary.reflects_new(entry, @answer)

  match diary.prompt_for_new(entry) {
    :question => <fieldset>
      <legend class="question">
        "Does the balance you gave {say.on_day(diary.balance_day)} already have this?"
      </legend>
      for has_it in [true, false] {
        <label>
          <input
            type="radio"
            name="in-balance"
            checked={@is_in_balance == has_it}
            on.change={@answer = diary.answer(has_it)}
          />
          if has_it { "Yes, it already has it" } else { "No, it doesn't" }
        </label>
      }
    </fieldset>
    :checkbox => <InBalanceBox
      diary={diary}
      is_on={@is_in_balance == true}
      on.toggle={@answer = diary.answer(value)}
    />
    :nothing => {}
  }
}

pub view InBalanceBox(diary: Diary, is_on: Bool, on.toggle: Bool) {
  <label>
    <input type="checkbox" checked={is_on} on.change={on.toggle(checked)}/>
    "The balance I gave {say.on_day(diary.balance_day)} already reflects this"
  </label>
}

// A stray click outside doesn't close this, since that would lose what has been typed.
pub view FormDialog(title: Str, on.submit, on.close, children: view(), extra_button: view()) {
  <dialog.AlertDialog aria-label={title} on.close={on.close()}>
    <form on.submit={on.submit()}>
      <h2>{title}</h2>
      children()
      <footer>
        extra_button()
        <button type="button" on.click={on.close()}>"Cancel"</button>
        <button class="primary">"Save"</button>
      </footer>
    </form>
  </dialog.AlertDialog>
}
