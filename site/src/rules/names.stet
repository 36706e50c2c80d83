// Compares the names that people give to things, so that "paid the Phone bill" is "phone".
import unicode

pub fn key(name: Str) -> Text { telling_words(name).join(" ") }

pub fn share_a_word(a: Str, b: Str) -> Bool {
  others = telling_words(b)
  telling_words(a).any(word => others.has(word))
}

fn telling_words(name: Str) -> List<Text> {
  var words = List<Text>()
  for word in unicode.name_key(name).words() {
    if word is not "paid" | "bill" | "payment" | "the" | "my" | "for" | "and" { words.push(word) }
  }

  words
}
