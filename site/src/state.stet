// Holds the saved diary and today's date. Every change to the diary goes through here.
import json { Json }
import locale
import storage
import time { Date }
import ./rules/diary { Diary }

data Saved { diary: Diary? = none }
Saved is Json

live saved = storage.slot("diary", Saved {}, area: :unsent)

pub live diary = @saved.value.diary
pub var today = local_today()

// A phone stops the timers of a page that's out of sight, so coming back is watched for as well.
task follow_the_clock {
  loop {
    await sleep(30s)
    @today = local_today()
  }
}

task notice_coming_back {
  loop {
    await Window.wait_for(["visibilitychange", "focus"])
    @today = local_today()
  }
}

pub fn begin(first: Diary) { @saved.set(Saved { diary: first }) }

fn local_today() -> Date { locale.local_date(Clock.now()) else time.date(Clock.now()) }
