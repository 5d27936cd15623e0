// Keeps a name's direction to itself. A browser would let a name that's written from right to left
// carry off the numbers and punctuation beside it, so it goes between two invisible marks, which
// Unicode calls an isolate.

const opening = '\u{2068}'  // What follows takes the direction of its first letter.
const closing = '\u{2069}'

// A name that can't disturb its neighbors is left as it is.
pub fn isolated(name: Str) -> Text {
  if not name.char_list().any(c => can_reorder(c)) { return name }

  // Marks of the name's own could pair up with ours, and a paragraph separator would end the
  // isolate early. A line separator looks the same.
  var inside = ""
  for c in name.chars {
    if not is_mark(c) {
      inside.push_char(if c == '\u{2029}' { '\u{2028}' } else { c })
    }
  }

  "{opening}{inside}{closing}"
}

// These are the blocks that Unicode keeps for right-to-left scripts, and its direction controls.
table can_reorder(c: Char) -> Bool {
  '\u{590}'..='\u{8ff}'     => true
  '\u{fb1d}'..='\u{fdff}'   => true
  '\u{fe70}'..='\u{fefe}'   => true
  '\u{10800}'..='\u{10fff}' => true
  '\u{1e800}'..='\u{1efff}' => true
  '\u{200f}'                => true
  '\u{2029}'..='\u{202e}'   => true
  else                      => is_mark(c)
}

fn is_mark(c: Char) -> Bool { c is '\u{2066}'..='\u{2069}' }

pub fn count_without_marks(text: Str) -> Int { text.char_list().count(c => not is_mark(c)) }

// An isolate can't go on to the next line, so the words of one are kept together.
pub fn unbreakable_words(text: Str) -> List<Text> {
  var words = List<Text>()
  for word in text.words() {
    if edit words.last() is some(last) and last.count("{opening}") > last.count("{closing}") {
      last.add(" {word}")
    } else {
      words.push(word)
    }
  }

  words
}

expect isolated("Patient Zoë 花子") == "Patient Zoë 花子"
expect isolated("דוד") == "\u{2068}דוד\u{2069}"
expect isolated("a\u{2069}\u{202e}b\u{2029}\u{2067}") == "\u{2068}a\u{202e}b\u{2028}\u{2069}"
expect count_without_marks(isolated("דוד")) == 3
expect unbreakable_words("by {isolated("א ב ג")}’s lamp") == ["by", "{isolated("א ב ג")}’s", "lamp"]
