// Splits a line's text into words, and says which message each one names.

// An identifier stays as bytes. Repairing bad UTF-8 could make two different ones equal.
pub type MessageId = List<u8>

// How a word starts if it names a message, after any openers. The identifier follows.
pub data Prefixes { send: Text = "send=", receive: Text = "recv=" }

pub type Role = send | receipt

pub type Meaning = text | bare(Role, id: [u8]) | quoted(Role, id: [u8]) | unclosed

// A word ends at whitespace, unless that's inside a quoted identifier.
pub data Word { start: Size, end: Size, meaning: Meaning }

const spaces = ascii_set_where(c => c.is_space())
const openers = ascii_set(`([{"'`)
const closers = ascii_set(`)]}"'.,;:`)

pub fn split(text: [u8], prefixes: Prefixes) -> List<Word> {
  var words = List<Word>(), start = text.skip(0, spaces)
  while start < text.size {
    word = read_word(text, start, prefixes)
    start = text.skip(word.end, spaces)
    words.push(word)
  }

  words
}

// The identifiers of the messages that these words send, or of those that they receive.
pub fn ids(words: [Word], role: Role) -> List<MessageId> {
  var found = List<MessageId>()
  for word in words {
    if word.meaning is :bare(own, id) | :quoted(own, id) and own == role { found.push(id) }
  }

  found
}

fn read_word(text: [u8], start: Size, prefixes: Prefixes) -> Word {
  end = next_space(text, start)
  (role, at) = find_prefix(text[..end], start, prefixes)
    else return Word { start, end, meaning: :text }

  if at < end and text[at] is '"' | '\'' {
    close = closing_quote(text, at) else return Word { start, end, meaning: :unclosed }
    id = text[at + 1..close]
    meaning: Meaning = if is_placeholder(id) { :text } else { :quoted(role, id) }
    return Word { start, end: next_space(text, close), meaning }
  }

  id = text[at..end].trim_end_chars(closers)
  Word { start, end, meaning: if is_placeholder(id) { :text } else { :bare(role, id) } }
}

fn next_space(text: [u8], from: Size) -> Size { from + text[from..].find_in_or_end(spaces) }

// Which prefix the word at `start` has, and where that ends. A prefix may itself begin with an
// opener, so it's looked for before each one is skipped.
fn find_prefix(text: [u8], start: Size, prefixes: Prefixes) -> (Role, Size)? {
  for at in start..text.size {
    if text[at..].starts_with(prefixes.send) { return (:send, at + prefixes.send.size) }
    if text[at..].starts_with(prefixes.receive) { return (:receipt, at + prefixes.receive.size) }
    if not openers.has(text[at]) { break }
  }

  none
}

fn closing_quote(text: [u8], open: Size) -> Size? {
  for at in open + 1..text.size {
    if text[at] == text[open] and text[at - 1] != '\\' { return at }
  }

  none
}

fn is_placeholder(id: [u8]) -> Bool { id.is_empty() or id == "-" }
