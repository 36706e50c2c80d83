// The field for short lines, with the usuals under it. It shows what a line will do before it's
// added.
import ../rules/diary { Answer, Diary }
import ../rules/entry { Entry }
import ../rules/pending { Pending }
import ../rules/plan { Plan }
import ../rules/readings { Choice, Reading, Readings }
import ../rules/usuals { Usual, find_usuals }
import ../state
import ./choices { Choices, Question }
import ./inputs { InBalanceField }
import ./say
import ./usual_buttons { UsualButtons }

const examples: List<Text> = [
  "coffee 4.50",
  "lunch 12 yesterday",
  "groceries 84 over a week",
  "+20 from Sam",
]

// This is outside the view, so that a line outlasts a look at another screen.
var pending = Pending(:line(""))

fn clear() { @pending = Pending(:line("")) }

task drop_the_line_with_its_diary {
  run while state.diary is none

  clear()
}

pub view Jot(diary: Diary, plan: Plan) {
  live offered = find_usuals(diary, state.today)

  // This has its own name, so that making a choice doesn't have the line read again.
  live source = @pending.source
  live understood = @source.understand(@offered, diary, plan)
  live reading = @pending.reading(@understood)

  fn write(line: Str) {
    @pending = Pending(:line(line))
    Window.focus("line")
  }

  fn choose(picked: Choice) {
    @pending.choice = picked
    if @source is :line(_) { Window.focus("line") }
  }

  fn add() {
    if copy @reading is some(chosen) and record(chosen, diary, @pending.answer) {
      if @source is :line(_) { write("") } else { clear() }
    } else {
      @pending.refuse(@understood)
    }
  }

  fn tap(usual: Usual) {
    clear()
    match Readings.of_usual(usual, diary, plan).chosen(none) {
      some(purchase) => _ = record(purchase, diary, none)
      none => @pending = Pending(:tap(usual.name_key))
    }
  }

  <form class="panel" on.submit={add()}>
    <div class="line">
      <input
        id="line"
        aria-label="What did you spend?"
        aria-describedby="reading"
        placeholder="What did you spend?"
        autocomplete="off"
        enterkeyhint="done"
        value={@source.text()}
        on.input={write(value)}
        on.keydown.escape={write("")}
      />
      <button class="primary">"Add"</button>
    </div>
    <div id="reading" class.refused={@pending.attempt != :untried}>
      if @source.text().is_blank() and not @offered.is_empty() {
        <UsualButtons offered={@offered} on.tap={tap(value)}/>
      }
      if @source.usual(@offered) is some(usual) {
        <p id="waiting">
          "{say.usual(usual)} isn't added yet. "
          <button type="button" class="link" on.click={clear()}>"Never mind"</button>
        </p>
      }
      match @understood {
        :blank => if @offered.is_empty() { <Examples on.pick={write(value)}/> }
        :problem(problem) => <p class="question" role="status">{problem.message}</p>
        :readings(readings) => {
          if @reading is some(reading) {
            <Preview diary={diary} reading={reading} answer={@pending.answer}/>
          } else {
            <Question readings={readings} diary={diary}/>
          }
          <Choices options={readings.options} chosen={@reading?.choice()} on.pick={choose(value)}/>
          if @reading?.entry is some(entry) {
            <InBalanceField diary={diary} entry={entry} answer={edit @pending.answer}/>
          }
        }
      }
    </div>
  </form>
}

view Examples(on.pick: Text) {
  <div class="chips">
    <span class="muted">"Try"</span>
    for example in examples {
      <button type="button" class="plain chip" on.click={on.pick(example)}>{example}</button>
    }
  </div>
}

view Preview(diary: Diary, reading: Reading, answer: Answer?) {
  live ready = reading.entries(diary, answer)

  entry = reading.entry

  <p class="preview">
    <span id="understood">
      <strong>{entry.note}</strong> ", {say.money(entry.amount)}, {say.when(entry.day)}"
    </span>
    if @ready is some(entries) {
      <span id="effect">{effect(entries, diary)}</span>
    }
  </p>
}

// Returns false if the question about the balance is unanswered, or the diary refuses the entry.
fn record(reading: Reading, diary: Diary, said: Answer?) -> Bool {
  entries = reading.entries(diary, said) else return false
  state.record(entries, "Added {reading.entry.note}, {say.money(reading.entry.amount)}.")
}

fn effect(entries: [Entry], diary: Diary) -> Text {
  var changed = copy diary
  for entry in entries {
    changed.apply(:record(entry)) catch refusal { return refusal.message }
  }

  plan = Plan(changed, state.today)
  if plan.shortfall > 0 { return "Leaves you {say.money(plan.shortfall)} short" }
  today = "Leaves {say.money(plan.left_today())} today"
  tomorrow = plan.allowances.get(1) else return today
  "{today}, {say.money(tomorrow)} tomorrow"
}
