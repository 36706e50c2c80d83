import ./state
import ./views/today { Today }
import ./views/welcome { Welcome }

view Page() {
  <div class="page">
    <header>
      <span class="name">
        <img src="/icon.svg" alt="" width="30" height="30"/>"What Is Left Today"
      </span>
    </header>
    <main>
      if state.diary is some(diary) { <Today diary={diary}/> } else { <Welcome/> }
    </main>
  </div>
}
