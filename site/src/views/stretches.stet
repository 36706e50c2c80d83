// Shows how much of each coming paycheck the bills will take.
import ../rules/diary { Diary }
import ../rules/outlook { outlook }
import ../state
import ./say

pub view Stretches(diary: Diary) {
  live stretches = outlook(diary, state.today)

  if @stretches.is_empty() { return }
  <section class="panel">
    <header>
      <h2>"After payday"</h2>
      <p class="muted">
        if diary.is_evened {
          "Evened out, with what's kept carried forward"
        } else {
          "Each paycheck less its bills, with nothing carried over"
        }
      </p>
    </header>
    <ol id="stretches">
      for stretch in @stretches {
        <li>
          <small>"{say.date(stretch.start)}, for {stretch.days.with_noun("day", "days")}"</small>
          match stretch.prospect {
            :short(cents) => <strong class="short">"{say.money(cents)} short"</strong>
            :per_day(cents) => <strong>"{say.money(cents)} a day"</strong>
          }
          <div class="pay">
            <div
              class="bills"
              style.width="{min(100, stretch.bills * 100 / max(1, stretch.pay))}%"
            ></div>
          </div>
          <small>"Bills take {say.money(stretch.bills)} of {say.money(stretch.pay)}"</small>
        </li>
      }
    </ol>
  </section>
}
