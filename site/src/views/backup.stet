// The menu for the diary as a whole: backups, its currency, and starting over.
import browser
import icons { Icon }
import json
import uploads
import widgets/dialog
import widgets/menus
import widgets/toasts
import ../rules/diary { Diary }
import ../rules/money { Currency }
import ../state

pub view DiaryMenu(diary: Diary) {
  <menus.Menu class="ghost icon" aria-label="More">
    view label() { <Icon name={icons.ellipsis}/> }
    <menus.MenuItem on.click={download(diary)}>"Download a backup"</menus.MenuItem>
    <menus.Submenu>
      view label() { "Currency" }
      for currency in Currency.all {
        <menus.RadioItem
          checked={currency == diary.currency}
          on.click={state.apply(
            [:set_currency(currency)],
            "Amounts are now shown in {currency.code}.",
          )}
        >
          {currency.label}
        </menus.RadioItem>
      }
    </menus.Submenu>
    <menus.MenuItem on.click={start_over()}>"Start over or restore…"</menus.MenuItem>
  </menus.Menu>
}

// This is only drawn while there's no diary, so it can't replace one.
pub view RestoreButton() {
  <uploads.FileButton
    class="link"
    accept=".json"
    multiple={false}
    on.files={for file in value { restore(file) }}
  >
    "Restore a backup"
  </uploads.FileButton>
}

pub view Unreadable() {
  <div class="alert danger" role="alert" style.align-items="center" style.flex-wrap="wrap">
    <p>"The diary that's saved here can't be read. Restore a backup, or begin again."</p>
    <button on.click={download_saved_text()}>"Download it as it is"</button>
  </div>
}

pub view DiscardSampleButton() {
  <button class="link" on.click={discard_sample()}>"Discard it and start my own"</button>
}

fn download(diary: Diary) {
  Files.download(File([json.encode(diary)], "what-is-left-{state.today}.json"))
}

fn download_saved_text() {
  text = state.saved_text() else return
  Files.download(File([text], "what-is-left-unreadable-{state.today}.txt"))
}

action restore(file: File) {
  skip if running

  if await Files.read_text(file) is some(text) and json.try_decode<Diary>(text) is some(diary) {
    state.begin(diary)
  } else {
    toasts.show("That file isn't a backup from this page.", kind: :error)
  }
}

action start_over() {
  skip if running

  detail = "This can't be undone. You can then begin a new one, or restore a backup."
  if await dialog.confirm(
    "Erase this diary?",
    detail: detail,
    accept: "Erase",
    is_destructive: true,
  ) {
    state.begin(none)
  }
}

action discard_sample() {
  skip if running

  detail = "What you've changed in it goes too, and this can't be undone."
  is_agreed = state.is_untouched_sample
    or await dialog.confirm(
      "Discard the sample?",
      detail: detail,
      accept: "Discard",
      is_destructive: true,
    )

  // Another tab may have begun a real diary while the question was open.
  if is_agreed and state.is_sample { state.begin(none) }
}
