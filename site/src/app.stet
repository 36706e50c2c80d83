import icons { Icon }
import widgets/dialog
import widgets/tabs
import widgets/toasts
import widgets/tooltips
import ./rules/diary { Diary }
import ./rules/patterns { Pattern, find_patterns }
import ./rules/sample
import ./state
import ./views/backup { DiaryMenu, DiscardSampleButton }
import ./views/entries { Entries }
import ./views/regular_form
import ./views/regulars { Regulars }
import ./views/suggestions
import ./views/today { Today }
import ./views/welcome { Welcome }

// Whichever handler or task adds a bill, that's the pattern that it has just accepted, what was
// typed into the form for a new one, or part of the sample.
claim before Diary.apply(_, change) {
  if change is :add(:bill, terms) {
    (any Pattern.accept(pattern) returned _ { pattern.terms == terms })
      or (any regular_form.as_typed(_, _) returned typed { typed == change })
      or (any sample.terms(_, _, _, _) returned made_up { made_up == terms })
  }
}

// Each of those can be reached only by way of its own button.
claim never uses Pattern.accept except [suggestions.AcceptButton]
claim never uses regular_form.as_typed except [regular_form.NewRegular]
claim never uses sample.terms except [welcome.SampleButton]

// Nothing else looks for patterns, so none can be slipped into that form.
claim never uses find_patterns except [suggestions.Suggestions]

table Screen | label: Str {
  today      | "Today"
  entries    | "Diary"
  regulars   | "Bills & pay"
}

view Page() {
  var screen = Screen.today

  task open_a_new_diary_on_today {
    run while state.diary is none

    @screen = :today
  }

  <div class="page">
    <header>
      <span class="name">
        <img src="/icon.svg" alt="" width="30" height="30"/>"What Is Left Today"
      </span>
      if state.diary is not none {
        <nav>
          <tabs.Tabs
            id="screens"
            aria-label="Screens"
            items={Screen.all}
            selected={@screen}
            on.select={@screen = value}
          >
            view label(tab) { {tab.label} }
          </tabs.Tabs>
        </nav>
      }
      <div class="tools">
        if state.can_undo {
          <button
            class="ghost icon"
            aria-label="Undo the last change"
            data-tip="Undo the last change"
            on.click={state.undo_last()}
          >
            <Icon name={icons.undo_2}/>
          </button>
        }
        if state.diary is some(diary) { <DiaryMenu diary={diary}/> }
      </div>
    </header>
    <main>
      if state.is_sample {
        <p class="sample">
          "This is a sample, so try anything. "
          <DiscardSampleButton/>
        </p>
      }
      if state.diary is some(diary) {
        <tabs.Panel id="screens">
          match @screen {
            :today => <Today diary={diary}/>
            :entries => <Entries diary={diary}/>
            :regulars => <Regulars diary={diary}/>
          }
        </tabs.Panel>
      } else {
        <Welcome/>
      }
    </main>
    <dialog.ConfirmDialog/>
    <toasts.ToastList/>
    <tooltips.Tooltips/>
  </div>
}
