// Takes a line that's a JSON object apart into its values.
//
// The json library says whether the line is valid, but its tree isn't used. That stops at a fixed
// depth, and reads every half of a surrogate pair as U+FFFD, which could make two identifiers
// equal.
import json
import scan

pub type Kind = string | number | other

pub data Value {
  field: Name?,  // The field that has this as its value, or as an item of its list.
  is_top: Bool,  // Whether it's the value of one of the outermost object's fields.
  kind: Kind,
  text: List<u8>,  // A string is decoded, a number is as written, and the rest have none.
}

pub fn Value.is_in(self, name: [u8]) -> Bool { @field is some(own) and own[..] == name }

// All the items of a list share one.
pub type Name = Frozen<List<u8>>

// A list or an object that's open, and the field that its next value belongs to.
type Level { is_list: Bool, field: Name? = none }

const blanks = ascii_set(" \t\r\n")
const separators = ascii_set(" \t\r\n,:")
const token_ends = ascii_set(" \t\r\n,]}")

const syntax_only = json.Options { max_depth: 1, keep_deeper_raw: true, allow_duplicates: true }

// Every value at any depth, in the order that they're written, or none if the line isn't an object.
pub fn values_of(line: [u8]) -> List<Value>? {
  start = line.skip(0, blanks)
  if line.get(start) != '{' { return none }
  _ = json.parse_with(line, syntax_only) catch _ { return none }

  var values = List<Value>(), levels: List<Level> = [Level { is_list: false }], at = start + 1
  while not levels.is_empty() {
    at = line.skip(at, separators)
    token = first_token(line[at..])
    at = line.skip(at + token.size, blanks)
    if token[0] is ']' | '}' {
      _ = levels.pop()
    } else if line[at] == ':' {
      levels[levels.size - 1].field = Frozen.of(decode(token))
    } else {
      level = levels[levels.size - 1]
      values.push(Value.of(token, level.field, is_top: levels.size == 1))
      if token[0] is '[' | '{' {
        field = if level.is_list { none } else { level.field }
        levels.push(Level { is_list: token[0] == '[', field })
      }
    }
  }

  values
}

// The bracket, string, number or keyword that starts this part of some valid JSON.
fn first_token(text: [u8]) -> [u8] {
  if text[0] is '[' | ']' | '{' | '}' { return text[..1] }
  if text[0] != '"' { return text[..text.find_in_or_end(token_ends)] }

  var close = 1
  while text[close] != '"' {
    close += if text[close] == '\\' { 2 } else { 1 }
  }

  text[..=close]
}

fn Value.of(token: [u8], field: Name?, is_top: Bool) -> Value {
  match token[0] {
    '"' => Value { field, is_top, kind: :string, text: decode(token) }
    '-' | '0'..='9' => Value { field, is_top, kind: :number, text: token }
    else => Value { field, is_top, kind: :other, text: [] }
  }
}

// Takes a valid string, with its quotes.
fn decode(quoted: [u8]) -> List<u8> {
  var text = List<u8>(), rest = quoted[1..quoted.size - 1]
  while rest.find('\\') is some(at) {
    text.extend(rest[..at])
    size = add_escaped(edit text, rest[at..])
    rest = rest[at + size..]
  }

  text.extend(rest)
  text
}

// Adds what the escape at the start of `rest` stands for, and returns the escape's size.
fn add_escaped(edit text: List<u8>, rest: [u8]) -> Size {
  if rest[1] != 'u' {
    text.push(escaped_byte(rest[1]))
    return 2
  }

  if scan.unicode_escape(rest) is some((character, size)) {
    text.extend("{character}")
    return size
  }

  // This is how UTF-8 would write half a pair, if it allowed one.
  half = rest[2..6].parse_digits(16) else panic("a valid escape has four hex digits")
  text.extend([0xed, u8(0x80 + half / 64 % 64), u8(0x80 + half % 64)])
  6
}

table escaped_byte(letter: u8) -> u8 {
  'b'  => 0x08
  'f'  => 0x0c
  'n'  => '\n'
  'r'  => '\r'
  't'  => '\t'
  else => letter
}
