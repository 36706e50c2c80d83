// Compares the names that people give to things, so that "paid the Phone bill" is "phone".
import unicode
import ./line { is_filler }

// A line's words lose these as it's read, so a name such as "Dr. Lee" has to lose them too.
const closing_marks = ascii_set(",.:!")

// These are ignored wherever a bill's name is compared, so "mom’s loan" is "Mom's loan".
const quotes = `'"‘’‚“”„‹›«»ʼ`
const dividers = "()[]\{}<>;"

// From best to worst, a note is just the name, has all of its words, has some, or has none.
pub type Fit = exact | whole | partial | unrelated

pub fn fit(note: Str, name: Str) -> Fit { fit_as_written(unmarked(note), unmarked(name)) }

pub fn fit_as_written(note: Str, name: Str) -> Fit {
  if not share_a_word(note, name) { return :unrelated }
  if key(note) == key(name) { return :exact }
  if has_words_of(note, name) { :whole } else { :partial }
}

// A diary saves this for each pattern that's declined, so it mustn't change.
pub fn key(name: Str) -> Text { telling_words(name).join(" ") }

pub fn unmarked_key(name: Str) -> Text { key(unmarked(name)) }

// A bracket or a semicolon may be inside a word, as in "401(k)", or be all that parts two words.
pub fn has_every_word(text: Str, name: Str) -> Bool {
  if unmarked(name).is_blank() { return has_words_of(text, name) }
  has_words_of(unmarked("{text} {replaced(text, dividers, " ")}"), unmarked(name))
}

// Whether a note says more than a name does, as "phone case" does. Little words, signs and "pay"
// say nothing more.
pub fn has_other_words(note: Str, name: Str) -> Bool {
  own = words_to_compare(unmarked(name))
  without_little_words(words_to_compare(unmarked(note)))
    .any(word => not (own.has(word) or is_filler(word) or word == "pay"))
}

fn unmarked(text: Str) -> Text { replaced(text, quotes + dividers, "") }

fn replaced(text: Str, marks: Str, replacement: Str) -> Text {
  var changed = ""
  for char in text.chars {
    changed.add(if marks.contains("{char}") { replacement } else { "{char}" })
  }

  changed
}

fn share_a_word(a: Str, b: Str) -> Bool {
  others = telling_words(b)
  telling_words(a).any(word => others.has(word))
}

// Little words and signs such as "&" needn't be there, unless they're all of the name, as in
// "Bill".
fn has_words_of(text: Str, name: Str) -> Bool {
  written = words_to_compare(text)
  whole = words_to_compare(name)
  telling = without_little_words(whole)
  wanted = if telling.is_empty() { whole } else { telling }
  wanted.all(word => written.has(word))
}

fn without_little_words(words: [Text]) -> List<Text> {
  telling_words(words.join(" ")).filter(word => word.char_list().any(unicode.is_word_char))
}

fn words_to_compare(text: Str) -> List<Text> {
  var words = List<Text>()
  for word in unicode.name_key(text).words() { words.push(word.trim_end_chars(closing_marks)) }
  words
}

fn telling_words(name: Str) -> List<Text> {
  var words = List<Text>()
  for word in unicode.name_key(name).words() {
    if word is not "paid" | "bill" | "payment" | "the" | "my" | "for" | "and" { words.push(word) }
  }

  words
}
