// The screen that lists the bills and the paydays.
import icons { Icon }
import ../rules/diary { Diary, Side }
import ../rules/regular { Due, Regular }
import ../state
import ./regular_form { EditRegular, NewRegular }
import ./say
import ./settle { SettleButton }
import ./stretches { Stretches }

pub view Regulars(diary: Diary) {
  <div class="columns" style.--column-width="20rem" style.--gap="1rem">
    <Listing
      diary={diary}
      side={:bill}
      title="Bills"
      empty="List your rent, your phone and anything else that's coming, and it will be set aside."
    />
    <Listing
      diary={diary}
      side={:payday}
      title="Paydays"
      empty="With no payday, your money is planned over the next 30 days."
    />
  </div>
  <Stretches diary={diary}/>
}

pub view AddButton(side: Side) {
  var is_adding = false

  <button class="small" on.click={@is_adding = true}>
    <Icon name={icons.plus}/>"Add a {side.name}"
  </button>
  if @is_adding { <NewRegular side={side} on.close={@is_adding = false}/> }
}

view Listing(diary: Diary, side: Side, title: Str, empty: Str) {
  live dues = diary.next_dues(side)

  <section class="panel">
    <header><h2>{title}</h2><AddButton side={side}/></header>
    if @dues.is_empty() { <p class="muted">{empty}</p> }
    <ul class="rows" id="all-{side.name}s" tabindex="-1">
      for due in @dues {
        regular = diary.regulars(side).get(due.turn.id) else continue
        <Row diary={diary} side={side} regular={regular} due={due}/>
      }
    </ul>
  </section>
}

view Row(diary: Diary, side: Side, regular: Regular, due: Due) {
  var is_editing = false

  <li>
    <div>
      <strong>{regular.name}</strong>
      <small>{regular.schedule.rhythm.label}</small>
      <small class.late={due.day < state.today}>"Due {say.when(due.day)}"</small>
    </div>
    <span class="money">{say.money(regular.amount)}</span>
    <SettleButton diary={diary} side={side} due={due}/>
    <button class="ghost icon" aria-label="Edit {regular.name}" on.click={@is_editing = true}>
      <Icon name={icons.pencil}/>
    </button>
    if @is_editing {
      <EditRegular side={side} regular={regular} due={due} on.close={@is_editing = false}/>
    }
  </li>
}
