// The first screen, which asks for just enough to work out a number.
import icons { Icon }
import time { Date }
import ../rules/diary { Diary, Terms }
import ../rules/money { Currency }
import ../rules/sample { sample_diary }
import ../rules/schedule { Rhythm }
import ../state
import ./backup { RestoreButton, Unreadable }
import ./inputs { Complaint, Mistake, MoneyField, RhythmField }

pub view Welcome() {
  if state.is_unreadable { <Unreadable/> }
  <div class="welcome">
    <section class="pitch">
      <h1>"One number to trust " <em>"until payday."</em></h1>
      <ul>
        <li>
          <Icon name={icons.pencil_line}/>
          <span>"Jot what you spend, as in " <q>"coffee 4.50 yesterday"</q> "."</span>
        </li>
        <li><Icon name={icons.lock}/>"Your bills are set aside first, and never counted twice."</li>
        <li>
          <Icon name={icons.sun}/>"The rest is shared over the days that are left, to the cent."
        </li>
      </ul>
      <SampleButton/>
    </section>
    <Setup/>
  </div>
}

view SampleButton() {
  <button on.click={state.begin(sample_diary(state.today), as_sample: true)}>
    "Look around a sample diary"<Icon name={icons.arrow_right}/>
  </button>
}

view Setup() {
  var balance = ""
  var currency = Currency.usd
  var payday: Date? = none
  var rhythm = Rhythm.fortnightly
  var pay = ""
  var complaint = ""

  fn start() {
    var diary = Diary(inputs.balance_from(@balance), state.today, currency: @currency)
    day = inputs.nearby_day_from(@payday, "your next payday")
    if day <= state.today {
      fail Mistake { message: "Choose the first payday after today." }
    }

    schedule = inputs.schedule_from(day, @rhythm)
    terms = Terms { name: "Paycheck", amount: inputs.amount_from(@pay, "your pay"), schedule }
    diary.apply(:add(:payday, terms)) catch _ { panic("adding is never refused") }
    state.begin(diary)
  }

  <form class="panel" on.submit={start() catch mistake { @complaint = mistake.message }}>
    <h2>"Find your number"</h2>
    <div class="pair">
      <MoneyField
        label="Money you have now"
        text={edit @balance}
        hint="Leave your savings out."
        inputmode="text"
      />
      <label>
        "Currency"
        <select value={edit @currency}>
          for choice in Currency.all { <option value={choice.name}>{choice.label}</option> }
        </select>
      </label>
    </div>
    <div class="pair">
      <label>"Next payday" <input type="date" value={edit @payday}/></label>
      <RhythmField rhythm={edit @rhythm}/>
    </div>
    <MoneyField label="Usual take-home pay" text={edit @pay} hint="If it varies, guess low."/>
    <Complaint text={@complaint}/>
    <button class="primary">"Show what's left today"</button>
    <small class="muted">
      "There's no account. Your diary stays in this browser. " <RestoreButton/>
    </small>
  </form>
}
