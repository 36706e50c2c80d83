// The buttons for the usuals, which are shown under the line while it's empty.
import locale
import ../rules/usuals { Usual }
import ./say

pub view UsualButtons(offered: [Usual], on.tap: Usual) {
  live in_order = alphabetical(offered)

  <div id="usuals" class="chips" role="group" aria-label="Add one of your usuals">
    for usual in @in_order {
      <button type="button" class="plain chip usual" on.click={on.tap(usual)}>
        {say.usual(usual)}
      </button>
    }
  </div>
}

// The keys settle names that sort alike, such as "Bus 7" and "Bus 07", so no tap can swap them.
fn alphabetical(offered: [Usual]) -> List<Usual> {
  var sorted = offered.sorted_by(usual => usual.name_key[..])
  locale.sort_by(edit sorted, usual => usual.name)
  sorted
}
