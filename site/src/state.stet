// Holds the saved diary and today's date. Every change to the diary goes through here.
import json { Json }
import locale
import storage
import time { Date }
import extra/undo
import widgets/toasts
import ./rules/diary { Change, Diary, Refusal }
import ./rules/entry { Entry }

// Earlier versions didn't save `is_untouched_sample`, so their samples count as changed.
data Saved { diary: Diary? = none, is_sample: Bool = false, is_untouched_sample: Bool = false }
Saved is Json

const storage_key = "diary"

live saved = storage.slot(storage_key, Saved {}, area: :unsent, on.outside_change: forget_history())
var history = undo.History<Saved>.new(max_steps: 50)

pub live diary = @saved.value.diary
pub live is_sample = @saved.value.is_sample
pub live is_untouched_sample = @saved.value.is_untouched_sample
pub live is_unreadable = @saved.is_unreadable
pub live can_undo = @history.can_undo()
pub var today = local_today()

// A phone stops the timers of a page that's out of sight, so coming back is watched for as well.
task follow_the_clock {
  loop {
    await sleep(30s)
    @today = local_today()
  }
}

task notice_coming_back {
  loop {
    await Window.wait_for(["visibilitychange", "focus"])
    @today = local_today()
  }
}

// This is the text in the browser's storage, whether it can be read or not.
pub fn saved_text() -> Text? { Storage.get(:unsent, storage_key) }

// With none, the page goes back to its welcome.
pub fn begin(fresh: Diary?, as_sample: Bool = false) {
  forget_history()
  @saved.set(Saved { diary: fresh, is_sample: as_sample, is_untouched_sample: as_sample })
}

// Makes all of the changes as one step, or none of them. Returns false if they were refused.
pub fn apply(changes: [Change], notice: Str) -> ignorable Bool {
  before = @saved.change(it => it.apply(changes)) catch refusal {
    toasts.show(refusal.message, kind: :warning)
    return false
  }

  @history.record(before)
  offer_undo(notice)
  true
}

pub fn record(entries: [Entry], notice: Str) -> ignorable Bool {
  apply(entries.map(entry => Change.record(entry)), notice)
}

pub fn undo_last() {
  offer_undo.stop()
  step_back()
}

// Returns what was saved before.
fn Saved.apply(edit self, changes: [Change]) -> Saved {
  var changed = @diary else fail Refusal.gone
  for change in changes { changed.apply(change) }
  replace(edit self, Saved { ..self, diary: changed, is_untouched_sample: false })
}

// Only the newest toast stays, so its Undo always takes back the step that it names.
action offer_undo(notice: Text) {
  restart if running

  if await toasts.show_with_button(notice, "Undo", duration: 6s) { step_back() }
}

fn step_back() {
  var earlier = copy @saved.value
  if @history.undo(edit earlier) { @saved.set(earlier) }
}

// Undoing after another tab has saved would erase that tab's work.
fn forget_history() {
  offer_undo.stop()
  @history.clear()
}

fn local_today() -> Date { locale.local_date(Clock.now()) else time.date(Clock.now()) }
