import icons { Icon }
import widgets/dialog
import widgets/tabs
import widgets/toasts
import widgets/tooltips
import ./state
import ./views/backup { DiaryMenu }
import ./views/entries { Entries }
import ./views/regulars { Regulars }
import ./views/today { Today }
import ./views/welcome { Welcome }

table Screen | label: Str {
  today      | "Today"
  entries    | "Diary"
  regulars   | "Bills & pay"
}

view Page() {
  var screen = Screen.today

  task open_a_new_diary_on_today {
    run while state.diary is none

    @screen = :today
  }

  <div class="page">
    <header>
      <span class="name">
        <img src="/icon.svg" alt="" width="30" height="30"/>"What Is Left Today"
      </span>
      if state.diary is not none {
        <nav>
          <tabs.Tabs
            id="screens"
            aria-label="Screens"
            items={Screen.all}
            selected={@screen}
            on.select={@screen = value}
          >
            view label(tab) { {tab.label} }
          </tabs.Tabs>
        </nav>
      }
      <div class="tools">
        if state.can_undo {
          <button
            class="ghost icon"
            aria-label="Undo the last change"
            data-tip="Undo the last change"
            on.click={state.undo_last()}
          >
            <Icon name={icons.undo_2}/>
          </button>
        }
        if state.diary is some(diary) { <DiaryMenu diary={diary}/> }
      </div>
    </header>
    <main>
      if state.is_sample {
        <p class="sample">
          "This is a sample, so try anything. "
          <button class="link" on.click={state.begin(none)}>"Discard it and start my own"</button>
        </p>
      }
      if state.diary is some(diary) {
        <tabs.Panel id="screens">
          match @screen {
            :today => <Today diary={diary}/>
            :entries => <Entries diary={diary}/>
            :regulars => <Regulars diary={diary}/>
          }
        </tabs.Panel>
      } else {
        <Welcome/>
      }
    </main>
    <dialog.ConfirmDialog/>
    <toasts.ToastList/>
    <tooltips.Tooltips/>
  </div>
}
