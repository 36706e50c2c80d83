// The dialogs that add and edit a bill or a payday.
import time { Date }
import ../rules/diary { Change, Side, Terms }
import ../rules/money { plain }
import ../rules/regular { Due, Regular }
import ../rules/schedule { Rhythm, Schedule }
import ../state
import ./inputs { Complaint, FormDialog, MoneyField, RhythmField }

pub view NewRegular(side: Side, on.close) {
  fn save(terms: Terms) {
    state.apply([as_typed(side, terms)], "Added {terms.name} as a {side.name}.")
    on.close()
  }

  <TermsForm title="New {side.name}" on.save={save(value)} on.close={on.close()}/>
}

// This has a name so that the claims in app.stet can tell a typed bill from any other.
fn as_typed(side: Side, terms: Terms) -> Change { :add(side, terms) }

pub view EditRegular(side: Side, regular: Regular, due: Due, on.close) {
  live from_next = Schedule { ..regular.schedule, start: due.day }

  fn save(terms: Terms) {
    if state.apply([:revise(side, due.turn.id, terms)], "Saved {terms.name}.") { on.close() }
  }

  <TermsForm
    title="Edit this {side.name}"
    initial={Terms { name: regular.name, amount: regular.amount, schedule: @from_next }}
    on.save={save(value)}
    on.close={on.close()}
  >
    <button
      type="button"
      class="ghost aside"
      on.click={state.apply([:remove(side, due.turn.id)], "Deleted {regular.name}.")}
    >
      "Delete"
    </button>
  </TermsForm>
}

view TermsForm(title: Str, initial: Terms? = none, on.save: Terms, on.close, children: view()) {
  var name: Text = initial?.name else ""
  var amount = initial.map(terms => plain(terms.amount)) else ""
  var start: Date? = initial?.schedule.start
  var rhythm = initial?.schedule.rhythm else Rhythm.monthly
  var complaint = ""

  fn save() {
    trimmed = inputs.name_from(@name)
    cents = inputs.amount_from(@amount, "the amount")
    schedule = inputs.schedule_from(inputs.nearby_day_from(@start, "when it's next due"), @rhythm)
    on.save(Terms { name: trimmed, amount: cents, schedule })
  }

  <FormDialog
    title={title}
    on.close={on.close()}
    on.submit={save() catch mistake { @complaint = mistake.message }}
  >
    <div class="pair">
      <label>"Name" <input autocomplete="off" value={edit @name}/></label>
      <MoneyField label="Amount" text={edit @amount}/>
    </div>
    <div class="pair">
      <label>"Next due" <input type="date" value={edit @start}/></label>
      <RhythmField rhythm={edit @rhythm}/>
    </div>
    <Complaint text={@complaint}/>
    view extra_button() { children() }
  </FormDialog>
}
