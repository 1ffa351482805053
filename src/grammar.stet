// What it means to have read a line's words rightly. Only claims use this, and it shares no code
// with the reader.
part of words

spec fn starts_word(text: [u8], at: Int) -> Bool {
  0 <= at < text.size and not text[at].is_space() and (at == 0 or text[at - 1].is_space())
}

// The first whitespace at or after `from`, or else the end of the text.
spec fn next_space(text: [u8], from: Int) -> Int {
  require 0 <= from <= text.size
  decreases text.size - from
  claim from <= result <= text.size and (result == text.size or text[result].is_space())
  claim every at in from..result { not text[at].is_space() }

  if from == text.size or text[from].is_space() { from } else { next_space(text, from + 1) }
}

spec fn is_opener(byte: u8) -> Bool { byte is '(' | '[' | '{' | '"' | '\'' }
spec fn is_closer(byte: u8) -> Bool { byte is ')' | ']' | '}' | '"' | '\'' | '.' | ',' | ';' | ':' }

spec fn Prefixes.of(self, role: Role) -> [u8] {
  if role is :send { @send } else { @receive }
}

// A prefix counts at the start of a word, or directly after an opener anywhere in it.
spec fn has_prefix(word: [u8], at: Int, prefix: [u8]) -> Bool {
  0 <= at < word.size and word[at..].starts_with(prefix) and (at == 0 or is_opener(word[at - 1]))
}

spec fn has_no_prefix_before(word: [u8], prefixes: Prefixes, end: Int) -> Bool {
  every at in 0..end {
    not has_prefix(word, at, prefixes.send) and not has_prefix(word, at, prefixes.receive)
  }
}

// The word's first prefix is this role's, and ends at `end`.
spec fn is_first_prefix(word: [u8], prefixes: Prefixes, role: Role, end: Int) -> Bool {
  at = end - prefixes.of(role).size
  has_prefix(word, at, prefixes.of(role)) and has_no_prefix_before(word, prefixes, at)
}

spec fn is_closing_quote(text: [u8], open: Int, at: Int) -> Bool {
  0 <= open < at < text.size and text[at] == text[open] and text[at - 1] != '\\'
}

// The mention's form, identifier and end are those of a word whose prefix ends at `from`.
spec fn is_read_from(text: [u8], from: Int, mention: Mention) -> Bool {
  id = mention.id
  if from < 0 or from > text.size { return false }
  is_quoted = from < text.size and text[from] is '"' | '\''
  match mention.form {
    :bare => not is_quoted
      and mention.end == next_space(text, from)
      and from + id.size <= mention.end
      and id == text[from..from + id.size]
      and (id.is_empty() or not is_closer(text[from + id.size - 1]))
      and every at in from + id.size..mention.end { is_closer(text[at]) }
    :quoted => is_quoted
      and is_closing_quote(text, from, from + 1 + id.size)
      and id == text[from + 1..from + 1 + id.size]
      and mention.end == next_space(text, from + 1 + id.size)
      and every at in from..=from + id.size { not is_closing_quote(text, from, at) }
    :unclosed => is_quoted
      and id.is_empty()
      and mention.end == next_space(text, from)
      and every at in from..text.size { not is_closing_quote(text, from, at) }
    :json_value => false
  }
}

spec fn is_mention(text: [u8], prefixes: Prefixes, mention: Mention) -> Bool {
  start = mention.start
  starts_word(text, start) and start < mention.end and any size in 0..=text.size {
    is_first_prefix(text[start..next_space(text, start)], prefixes, mention.role, size)
      and is_read_from(text, start + size, mention)
  }
}

spec fn is_plain_word(text: [u8], prefixes: Prefixes, start: Int) -> Bool {
  require 0 <= start <= text.size

  word = text[start..next_space(text, start)]
  has_no_prefix_before(word, prefixes, word.size)
}

// Each is read rightly, none is inside another, and no other word before `end` has a prefix.
spec fn are_mentions_before(text: [u8], prefixes: Prefixes, found: [Mention], end: Int) -> Bool {
  (every mention in found { is_mention(text, prefixes, mention) and mention.end <= end })
    and (every at in 1..found.size { found[at - 1].end <= found[at].start })
    and every at in 0..end {
      if starts_word(text, at) {
        is_plain_word(text, prefixes, at)
          or any mention in found { mention.start <= at < mention.end }
      }
    }
}

pub spec fn are_mentions_of(text: [u8], prefixes: Prefixes, found: [Mention]) -> Bool {
  are_mentions_before(text, prefixes, found, text.size)
}

spec fn is_bracket(byte: u8) -> Bool { byte is '(' | ')' | '[' | ']' | '{' | '}' }

// It's a dash, or has nothing but brackets, as an empty identifier does too.
spec fn is_placeholder(id: [u8]) -> Bool {
  id == "-" or every byte in id { is_bracket(byte) }
}

// `named` has each identifier of this role that isn't a placeholder, and nothing else.
pub spec fn are_ids_of(found: [Mention], role: Role, named: [MessageId]) -> Bool {
  every id: MessageId {
    named.has(id)
      == (not is_placeholder(id)
        and any mention in found { mention.role == role and mention.id == id })
  }
}
