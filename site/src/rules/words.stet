// Cuts text into words, and finds phrases among them. Whatever a rule in line.stet parts a line at,
// it's cut into words here.
import ./phrases { Phrase }

const closing_marks: List<Text> = [",", ";", ".", ":", "!"]

// Each word has a key, by which it's compared. That's in lowercase, and has no closing mark.
pub type Words { pub readonly written: List<Text> = [], pub readonly keys: List<Text> = [] }

pub fn Words.new(text: Str) -> Words {
  var words = Words {}
  for word in text.words() { words.push(word) }
  words
}

// Gives the words before the first `mark`, those between it and the next, and so on.
pub fn sides_of(mark: u8, text: Str) -> List<Words> {
  text.split(mark).list().map(side => Words(side))
}

pub fn count_words(text: Str) -> Int { text.words().list().size }

pub fn Words.push(edit self, word: Str) {
  @written.push(word)
  @keys.push(without_closing_mark(word).lower_ascii())
}

pub fn Words.has(self, read: fn([Text]) -> Phrase?) -> Bool { @find(read, 0) is not none }

// Removes the first phrase that `read` knows, and returns its number of days.
pub fn Words.take_days(edit self, read: fn([Text]) -> Phrase?, from: Int = 0) -> Int? {
  (at, phrase) = try @find(read, from)
  @written.remove_range(at, at + phrase.size)
  @keys.remove_range(at, at + phrase.size)
  phrase.days
}

// Lists the keys, leaving out every phrase that `read` knows.
pub fn Words.keys_without(self, read: fn([Text]) -> Phrase?, from: Int = 0) -> List<Text> {
  var kept = List<Text>(), done = 0
  while @find(read, max(from, done)) is some((at, phrase)) {
    kept.extend(@keys[done..at])
    done = at + phrase.size
  }

  kept.extend(@keys[done..])
  kept
}

pub fn without_closing_mark(word: Str) -> Str {
  for mark in closing_marks {
    if word.size > 1 and word.strip_suffix(mark) is some(bare) { return bare }
  }

  word
}

// Finds the first phrase that `read` knows, at `from` or later, and says where it begins.
fn Words.find(self, read: fn([Text]) -> Phrase?, from: Int) -> (Int, Phrase)? {
  for at in from..@keys.size {
    if read(@keys[at..]) is some(phrase) { return (at, phrase) }
  }

  none
}
