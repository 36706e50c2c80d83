// The screen with every entry in the diary.
import fields
import time { Date }
import extra/data_table
import ../rules/diary { Diary, looks_like_skip }
import ../rules/entry { Entry }
import ./entry_form { EditEntryButton }
import ./say

data Row { id: Int, day: Date, note: Text, counts_as: Text, cents: Int }
pub Row is fields.Fields

pub view Entries(diary: Diary) {
  live columns = [
    data_table.column("note", "What", cell_class: "wrap"),
    data_table.column("day", "Day", searchable: false),
    data_table.column("counts_as", "Counts as"),
    data_table.column("cents", "Amount", cell_class: "card-top", searchable: false),
    data_table.actions_column("Edit"),
  ]
  live rows = newest_first(diary)
  live table = data_table.table(@rows, row => "{row.id}", @columns)

  <section class="panel">
    <header><h2>"Diary"</h2><data_table.Search table={@table} label="Search the diary"/></header>
    <data_table.Table table={@table} label="Entries" empty="What you jot will be listed here.">
      view cell(row, field) {
        match field {
          "note" => <strong>{row.note}</strong>
          "day" => <time>{say.date(row.day)}</time>
          "counts_as" => <span class="muted">{row.counts_as}</span>
          "cents" => <span class="money" class.success={row.cents > 0}>{say.money(row.cents)}</span>
          else => <EditEntryButton diary={diary} id={row.id}/>
        }
      }
    </data_table.Table>
    <data_table.Footer table={@table}/>
  </section>
}

fn newest_first(diary: Diary) -> List<Row> {
  rows = diary.entries.map((id, entry) => Row {
    id,
    day: entry.day,
    note: entry.note,
    counts_as: describe(entry),
    cents: entry.signed_amount(),
  })

  rows.sorted_by(row => (row.day, row.id)).reversed()
}

fn describe(entry: Entry) -> Text {
  // This judges the entry alone, and not its turn. skips.stet says why.
  if looks_like_skip(entry) { return "Skipped" }
  match entry.kind {
    :purchase(1) => "Purchase"
    :purchase(days) => "Across {days} days"
    :bill(payment) if not payment.settles => "Part of a bill"
    :bill(_) => "Bill"
    :pay(_) => "Pay"
    :income => "Money in"
  }
}
