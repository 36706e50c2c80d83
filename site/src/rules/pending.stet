// The one entry that's on its way into the diary, and what has been chosen for it so far.
import ./diary { Answer, Diary }
import ./line { Problem }
import ./plan { Plan }
import ./readings { Choice, Reading, Readings }
import ./usuals { Usual }

// A tap is pending only if it may be a bill. It then takes the line's place.
pub type Source = line(Text) | tap(name_key: Text)

// What has come of pressing Add. It's `held_for_choice` once it has been refused for lack of one.
pub type Attempt = untried | refused | held_for_choice

// Any mix of these can occur, except that a blank line has nothing to choose or answer. The source
// never changes, so nothing that was said about one line can carry over to another.
pub type Pending {
  pub readonly source: Source,
  pub readonly attempt: Attempt = :untried,
  pub choice: Choice? = none,
  pub answer: Answer? = none,
}

pub type Understood = blank | problem(Problem) | readings(Readings)

pub fn Pending.new(source: Source) -> Pending {
  claim result.source == source and result.choice is none and result.answer is none

  Pending { source }
}

// Gives none if there's nothing to add, or a choice has yet to be made.
pub fn Pending.reading(self, understood: Understood) -> Reading? {
  // A tap, or a line that was held back, needs a choice even if its bill has since gone.
  claim if (@source is :tap(_) or @attempt == :held_for_choice) and result is some(reading) {
    @choice == reading.choice()
  }

  :readings(readings) = understood else return none
  readings.chosen(@choice, was_asked: @source is :tap(_) or @attempt == :held_for_choice)
}

// Notes that Add was pressed, and added nothing.
pub fn Pending.refuse(edit self, understood: Understood) {
  lacks_choice = understood is :readings(_) and @reading(understood) is none
  @attempt = if lacks_choice or @attempt == :held_for_choice { :held_for_choice } else { :refused }
}

pub fn Source.text(self) -> Str {
  if self is :line(text) { text } else { "" }
}

// A tap is looked up afresh, so it follows its usual's price, and is gone while that isn't offered.
pub fn Source.usual(self, offered: [Usual]) -> Usual? {
  :tap(name_key) = self else return none
  offered.first_where(usual => usual.name_key == name_key)
}

pub fn Source.understand(self, offered: [Usual], diary: Diary, plan: Plan) -> Understood {
  if @usual(offered) is some(usual) { return :readings(Readings.of_usual(usual, diary, plan)) }
  if @text().is_blank() { return :blank }
  :readings(Readings(@text(), diary, plan) catch problem { return :problem(problem) })
}
