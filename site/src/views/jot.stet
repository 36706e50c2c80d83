// The field for short lines, with the usuals under it. It shows what a line will do before it's
// added.
import locale
import ../rules/diary { Answer, Diary }
import ../rules/entry { Entry }
import ../rules/pending { Pending }
import ../rules/plan { Plan }
import ../rules/readings { Choice, Reading, Readings }
import ../rules/usuals { Usual, find_usuals }
import ../state
import ./inputs { InBalanceField }
import ./say

const examples: List<Text> = [
  "coffee 4.50",
  "lunch 12 yesterday",
  "groceries 84 over a week",
  "+20 from Sam",
]

// This is outside the view, so that a line outlasts a look at another screen.
var pending = Pending(:line(""))

fn clear() { @pending = Pending(:line("")) }

task drop_the_line_with_its_diary {
  run while state.diary is none

  clear()
}

pub view Jot(diary: Diary, plan: Plan) {
  live offered = find_usuals(diary, state.today)

  // This has its own name, so that making a choice doesn't have the line read again.
  live source = @pending.source
  live understood = @source.understand(@offered, diary, plan)
  live reading = @pending.reading(@understood)

  fn write(line: Str) {
    @pending = Pending(:line(line))
    Window.focus("line")
  }

  fn choose(picked: Choice) {
    @pending.choice = picked
    if @source is :line(_) { Window.focus("line") }
  }

  fn add() {
    if copy @reading is some(chosen) and record(chosen, diary, @pending.answer) {
      if @source is :line(_) { write("") } else { clear() }
    } else {
      @pending.refuse(@understood)
    }
  }

  fn tap(usual: Usual) {
    clear()
    match Readings.of_usual(usual, diary, plan).chosen(none) {
      some(purchase) => _ = record(purchase, diary, none)
      none => @pending = Pending(:tap(usual.name_key))
    }
  }

  <form class="panel" on.submit={add()}>
    <div class="line">
      <input
        id="line"
        aria-label="What did you spend?"
        aria-describedby="reading"
        placeholder="What did you spend?"
        autocomplete="off"
        enterkeyhint="done"
        value={@source.text()}
        on.input={write(value)}
        on.keydown.escape={write("")}
      />
      <button class="primary">"Add"</button>
    </div>
    <div id="reading" class.refused={@pending.attempt != :untried}>
      if @source.text().is_blank() and not @offered.is_empty() {
        <Usuals offered={@offered} on.tap={tap(value)}/>
      }
      if @source.usual(@offered) is some(usual) {
        <p id="waiting">
          "{say.usual(usual)} isn't added yet. "
          <button type="button" class="link" on.click={clear()}>"Never mind"</button>
        </p>
      }
      match @understood {
        :blank => if @offered.is_empty() { <Examples on.pick={write(value)}/> }
        :problem(problem) => <p class="question" role="status">{problem.message}</p>
        :readings(readings) => {
          if @reading is some(reading) {
            <Preview diary={diary} reading={reading} answer={@pending.answer}/>
          } else {
            <p class="question" role="status">{question(readings, diary)}</p>
          }
          <Choices options={readings.options} chosen={@reading?.choice()} on.pick={choose(value)}/>
          if @reading?.entry is some(entry) {
            <InBalanceField diary={diary} entry={entry} answer={edit @pending.answer}/>
          }
        }
      }
    </div>
  </form>
}

view Examples(on.pick: Text) {
  <div class="chips">
    <span class="muted">"Try"</span>
    for example in examples {
      <button type="button" class="plain chip" on.click={on.pick(example)}>{example}</button>
    }
  </div>
}

view Usuals(offered: [Usual], on.tap: Usual) {
  live in_order = alphabetical(offered)

  <div id="usuals" class="chips" role="group" aria-label="Add one of your usuals">
    for usual in @in_order {
      <button type="button" class="plain chip usual" on.click={on.tap(usual)}>
        {say.usual(usual)}
      </button>
    }
  </div>
}

view Preview(diary: Diary, reading: Reading, answer: Answer?) {
  live ready = reading.entries(diary, answer)

  entry = reading.entry

  <p class="preview">
    <span id="understood">
      <strong>{entry.note}</strong> ", {say.money(entry.amount)}, {say.when(entry.day)}"
    </span>
    if @ready is some(entries) {
      <span id="effect">{effect(entries, diary)}</span>
    }
  </p>
}

view Choices(options: [Reading], chosen: Choice?, on.pick: Choice) {
  has_bill = options.any(option => option.entry.kind is :bill(_))

  <div class="chips" role="group" aria-label="How to count it">
    for i, option in options key i {
      <button
        type="button"
        class="plain chip"
        aria-pressed={chosen == option.choice()}
        on.click={on.pick(option.choice())}
      >
        {label(option)}
        if has_bill and option.entry.kind is :purchase(_) {
          " (a purchase, leaving the bill unpaid)"
        }
      </button>
    }
  </div>
}

// The keys settle names that sort alike, such as "Bus 7" and "Bus 07", so no tap can swap them.
fn alphabetical(offered: [Usual]) -> List<Usual> {
  var sorted = offered.sorted_by(usual => usual.name_key[..])
  locale.sort_by(edit sorted, usual => usual.name)
  sorted
}

// Returns false if the question about the balance is unanswered, or the diary refuses the entry.
fn record(reading: Reading, diary: Diary, said: Answer?) -> Bool {
  entries = reading.entries(diary, said) else return false
  state.record(entries, "Added {reading.entry.note}, {say.money(reading.entry.amount)}.")
}

fn effect(entries: [Entry], diary: Diary) -> Text {
  var changed = copy diary
  for entry in entries {
    changed.apply(:record(entry)) catch refusal { return refusal.message }
  }

  plan = Plan(changed, state.today)
  if plan.shortfall > 0 { return "Leaves you {say.money(plan.shortfall)} short" }
  today = "Leaves {say.money(plan.left_today())} today"
  tomorrow = plan.allowances.get(1) else return today
  "{today}, {say.money(tomorrow)} tomorrow"
}

fn question(readings: Readings, diary: Diary) -> Text {
  doubt = readings.doubt else return "Choose how to count it."
  names = Set.of([doubt.name] + readings.rivals.map(it => it.name)).keys()
  plain = "This looks like {locale.list(names, list_type: :disjunction)}. Choose how to count it."
  if names.size > 1 { return plain }
  last = doubt.last_settled else return plain
  outcome = if doubt.was_skipped(diary) { "skipped" } else { "last paid" }
  "{doubt.name} was {outcome} {say.on_day(last)}. Choose how to count this one."
}

fn label(reading: Reading) -> Text {
  turn = if reading.due is some(due) { "{due.name} due {say.when(due.day)}" } else { "" }
  if reading.carry is some(carry) {
    return "Pays {turn}, and carries the rest {say.reach(carry)}"
  }

  match reading.entry.kind {
    :purchase(1) => "All on that day"
    :purchase(7) => "Across a week"
    :purchase(days) => "Across {days} days"
    :bill(payment) => if payment.settles { "Settles {turn}" } else { "Part of {turn}" }
    :pay(_) => turn
    :income => "Extra money in"
  }
}
