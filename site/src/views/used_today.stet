// Lists what has come out of today's allowance.
import time
import ../rules/diary { Diary }
import ../state
import ./entry_form { EditEntryButton }
import ./say

pub view UsedToday(diary: Diary) {
  live ids =
    diary.entries.keys().filter(id => (diary.entries.get(id)?.counted_on(state.today) else 0) > 0)

  if @ids.is_empty() { return }
  <section class="panel">
    <h2>"Used today"</h2>
    <ul class="rows" id="used-today" tabindex="-1">
      for id in @ids.reversed() {
        entry = diary.entries.get(id) else continue
        <li>
          <div>
            <strong>{entry.note}</strong>
            if entry.kind is :purchase(days) and days > 1 {
              day_number = time.days_between(entry.day, state.today) + 1
              <small>"Day {day_number} of {days}, {say.money(entry.amount)} in all"</small>
            }
          </div>
          <span class="money">{say.money(entry.counted_on(state.today))}</span>
          <EditEntryButton diary={diary} id={id}/>
        </li>
      }
    </ul>
  </section>
}
