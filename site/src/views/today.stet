// The main screen.
import ../rules/diary { Diary }
import ../rules/plan { Plan }
import ../state
import ./days { Days }
import ./evening { EveningSwitch }
import ./headline { Headline }
import ./jot { Jot }
import ./receipt { Receipt }
import ./recount { RecountButton }
import ./set_aside { AwaitedPay, SetAside }
import ./suggestions { Suggestions }
import ./used_today { UsedToday }

pub view Today(diary: Diary) {
  live plan = Plan(diary, state.today)

  <div class="today">
    <div class="column">
      <AwaitedPay diary={diary}/>
      <Headline plan={@plan}/>
      <Jot diary={diary} plan={@plan}/>
      <EveningSwitch diary={diary} plan={@plan}/>
      <Days plan={@plan}/>
    </div>
    <div class="column">
      <Receipt plan={@plan}><RecountButton diary={diary} plan={@plan}/></Receipt>
      <SetAside diary={diary} plan={@plan}/>
      <Suggestions diary={diary}/>
      <UsedToday diary={diary}/>
    </div>
  </div>
}
