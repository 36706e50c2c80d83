// Shows that the allowances, the reserved bills and what's kept add up to the money left.
import ../rules/plan { Plan }
import ./say

pub view Receipt(plan: Plan, children: view()) {
  <section class="panel receipt">
    <h2>"To the cent"</h2>
    <dl id="receipt">
      <Sum label="Left today" cents={plan.left_today()}/>
      if plan.days() > 1 {
        <Sum
          label={(plan.days() - 1).with_noun("more day", "more days")}
          cents={plan.left_after_today()}
        />
      }
      <Sum label="Set aside for bills" cents={plan.reserved()}/>
      if plan.kept > 0 { <Sum label="Kept for later" cents={plan.kept}/> }
      if plan.shortfall > 0 {
        <Sum class="shortfall" label="Shortfall" cents={0 - plan.shortfall}/>
      }
      <Sum class="total" label="Money left" cents={plan.money_left}/>
    </dl>
    children()
  </section>
}

view Sum(label: Str, cents: Int, ...div) {
  <div ...><dt>{label}</dt><dd class="money">{say.money(cents)}</dd></div>
}
