// Draws identifiers, writes them into a line in any way that's allowed, and expects to read just
// those back. What's expected comes from the drawing, and never from parsing the line.
import ./logs { Logs }
import ./words { Prefixes }

table Style | send: Str | receive: Str {
  usual     | "send="   | "recv="
  short     | "tx:"     | "rx:"
  bracketed | "[tx:"    | "((rx:"
}

table Quote | mark: Str {
  double    | `"`
  single    | "'"
}

// A part of an identifier.
table Piece  | written: Str {
  letter     | "a"
  accented   | "é"
  dash       | "-"
  comma      | ","
  bracket    | ")"
  opened     | "["
  empty_set  | "\{}"
  empty_call | "()"
  closed     | "]"
  backslash  | `\`
  double     | `"`
  single     | "'"
  space      | " "
  tab        | "\t"
  send       | " send=x "
  receipt    | " rx:x"
  call       | "(recv=x"
}

type Pieces = List<Piece> where it.size <= 4

const openers = `([{"'`
const closers = `)]}"'.,;:`

// Each number chooses one of the openers or the closers.
type Marks = List<u8> where it.size <= 3

fn marks_text(marks: Marks, set: Str) -> Text {
  marks.map(mark => "{Char(set[Int(mark) % set.size])}").join("")
}

// Text in front of an opener. It has no prefix that counts.
table Lead | written: Str {
  nothing  | ""
  field    | "msg="
  called   | "f(x).y"
  longer   | "resend=x"
  listed   | "x,rx:x"
}

data Mention { lead: Lead, front: Marks, is_send: Bool, pieces: Pieces, quote: Quote?, back: Marks }
type Mentions = List<Mention> where it.size <= 4

// The word up to its identifier.
fn Mention.opening(self, style: Style) -> Text {
  lead = if @front.is_empty() { "" } else { @lead.written }
  "{lead}{marks_text(@front, openers)}{if @is_send { style.send } else { style.receive }}"
}

// The pieces, changed as little as will let them be written with this quote or with none.
fn Mention.id(self) -> Text {
  var id = @pieces.map(piece => piece.written).join("")
  if @quote is some(quote) {
    id = id.replace(quote.mark, "\\{quote.mark}")
    return if id.ends_with(`\`) { "{id}z" } else { id }
  }

  id = id.replace(" ", "_").replace("\t", "_")
  if Quote.all.any(quote => id.starts_with(quote.mark)) { id = "z{id}" }
  if id.bytes.last() is some(last) and closers.has(last) { "{id}z" } else { id }
}

fn Mention.written(self, style: Style) -> Text {
  quote = @quote?.mark else ""

  // A quote that directly followed the prefix would open an identifier.
  var back = marks_text(@back, closers)
  if @quote is none and @id() == "" { back = back.trim_start_chars(ascii_set(`"'`)) }
  "{@opening(style)}{quote}{@id()}{quote}{back}"
}

fn ids_of(mentions: [Mention], is_send: Bool) -> List<Text> {
  ids = mentions.filter(mention => mention.is_send == is_send).map(mention => mention.id())
  ids.filter(id => id != "-" and id.chars.any(c => c is not '(' | ')' | '[' | ']' | '{' | '}'))
}

fn expect_ids(text: Str, style: Style, sent: [Text], received: [Text]) {
  var all = Logs()
  all.add("a", "2027-01-06T10:00:00Z {text}", Prefixes {
    send: style.send.bytes,
    receive: style.receive.bytes,
  })

  expect all.lines[0].sent.map(id => id.utf8_lossy()) == sent
  expect all.lines[0].received.map(id => id.utf8_lossy()) == received
}

test "a line names just the identifiers that were written in it" (
  mentions: Mentions,
  style: Style,
) {
  text = mentions.map(mention => mention.written(style)).join(" ")
  expect_ids(text, style, ids_of(mentions, true), ids_of(mentions, false))
}

test "a quote that's never closed loses its own word, and no other" (
  before: Mentions,
  open: Mention,
  quote: Quote,
  style: Style,
) {
  text = before.map(mention => mention.written(style)).join(" ")
  id = Mention { ..open, quote }.id().replace(" ", "_").replace("\t", "_")
  unclosed = "{open.opening(style)}{quote.mark}{id}{each(" ", "\t")}"
  received = ids_of(before, false) + ["last"]
  expect_ids("{text} {unclosed}{style.receive}last", style, ids_of(before, true), received)
}

// Nothing that these make is quoted, bracketed, a placeholder or followed by an end mark.
table Plain | written: Str {
  send      | "send="
  receipt   | "recv="
  letter    | "a"
  inner     | ",b"
  dashed    | "-1"
  backslash | `\`
  space     | " "
  carriage  | "\r"
  vertical  | "\u{b}"
}

test "a plain identifier is whatever follows the prefix in its word" (parts: List<Plain>) {
  text = parts.map(part => part.written).join("")
  [sent, received] = ["send=", "recv="].map(prefix => {
    text.words()
      .filter_map(word => word.strip_prefix(prefix))
      .filter(id => id != "")
      .map(id => "{id}")
  }) else panic("two prefixes")

  expect_ids(text, :usual, sent, received)
}
