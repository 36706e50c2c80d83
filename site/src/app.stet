import icons { Icon }
import widgets/toasts
import ./state
import ./views/today { Today }
import ./views/welcome { Welcome }

view Page() {
  <div class="page">
    <header>
      <span class="name">
        <img src="/icon.svg" alt="" width="30" height="30"/>"What Is Left Today"
      </span>
      <div class="tools">
        if state.can_undo {
          <button
            class="ghost icon"
            aria-label="Undo the last change"
            title="Undo the last change"
            on.click={state.undo_last()}
          >
            <Icon name={icons.undo_2}/>
          </button>
        }
      </div>
    </header>
    <main>
      if state.diary is some(diary) { <Today diary={diary}/> } else { <Welcome/> }
    </main>
    <toasts.ToastList/>
  </div>
}
