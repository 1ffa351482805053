// Finds the words in a line's text that name messages.
part grammar

// An identifier stays as bytes. Repairing bad UTF-8 could make two different ones equal.
pub type MessageId = List<u8>

// What comes before a message's identifier, at the start of a word or directly after an opener.
// They're bytes, since a log needn't be UTF-8.
pub data Prefixes { send: List<u8> = "send=".bytes, receive: List<u8> = "recv=".bytes }

pub type Role = send | receipt

// How an identifier is written. One that's a JSON field's whole string or number is in no word.
pub type Form = bare | quoted | unclosed | json_value

// A word that has one of the prefixes, or a value of the JSON field that stands for one. A word
// ends at whitespace that isn't inside its identifier.
pub data Mention { start: Size, end: Size, role: Role, form: Form, id: [u8] }

const spaces = ascii_set_where(c => c.is_space())
const openers = ascii_set(`([{"'`)
const closers = ascii_set(`)]}"'.,;:`)
const brackets = ascii_set(`()[]{}`)

pub fn mentions(text: [u8], prefixes: Prefixes) -> List<Mention> {
  claim are_mentions_of(text, prefixes, result)
  claim never panics
  claim terminates

  var found = List<Mention>(), start = text.skip(0, spaces)
  while start < text.size {
    invariant start == text.size or starts_word(text, start)
    invariant are_mentions_before(text, prefixes, found, start)

    var end = word_end(text, start)
    if find_prefix(text[start..end], prefixes) is some((role, size)) {
      mention = read_mention(text, start, role, start + size)
      end = mention.end
      found.push(mention)
    }

    start = text.skip(end, spaces)
  }

  found
}

// An identifier names no message if it's just a dash, has only brackets or is empty. It's left
// empty if its quote is never closed.
pub fn Mention.names_message(self) -> Bool { @id != "-" and @id.any(c => not brackets.has(c)) }

// The identifiers of the messages that are sent, or of those that are received.
pub fn ids(found: [Mention], role: Role) -> List<MessageId> {
  claim are_ids_of(found, role, result)

  var named = List<MessageId>()
  for mention in found {
    if mention.role == role and mention.names_message() { named.push(mention.id) }
  }

  named
}

fn word_end(text: [u8], from: Size) -> Size {
  require from <= text.size
  claim result == next_space(text, from)

  from + text[from..].find_in_or_end(spaces)
}

// Which prefix the word has first, and where that ends. It's looked for at the start of the word,
// and then directly after each opener in it.
fn find_prefix(word: [u8], prefixes: Prefixes) -> (Role, Size)? {
  claim match result {
    some((role, end)) => is_first_prefix(word, prefixes, role, end)
    none => has_no_prefix_before(word, prefixes, word.size)
  }

  var at = 0
  while at < word.size {
    if word[at..].starts_with(prefixes.send) { return (:send, at + prefixes.send.size) }
    if word[at..].starts_with(prefixes.receive) { return (:receipt, at + prefixes.receive.size) }
    at += word[at..].find_in_or_end(openers) + 1
  }

  none
}

// Reads the rest of the word at `start`, whose prefix ends at `from`.
fn read_mention(text: [u8], start: Size, role: Role, from: Size) -> Mention {
  require from <= text.size
  claim result.start == start and result.role == role and is_read_from(text, from, result)

  end = word_end(text, from)
  if from == end or text[from] is not '"' | '\'' {
    return Mention { start, end, role, form: :bare, id: text[from..end].trim_end_chars(closers) }
  }

  close = closing_quote(text, from)
    else return Mention { start, end, role, form: :unclosed, id: "" }
  Mention { start, end: word_end(text, close), role, form: :quoted, id: text[from + 1..close] }
}

fn closing_quote(text: [u8], open: Size) -> Size? {
  for at in open + 1..text.size {
    if text[at] == text[open] and text[at - 1] != '\\' { return at }
  }

  none
}
