// Draws identifiers, writes them into a line in any way that's allowed, and expects to read just
// those back. What's expected comes from the drawing, and never from parsing the line.
import ./logs { Logs }
import ./words { Prefixes }

table Style | send: Str | receive: Str {
  usual     | "send="   | "recv="
  short     | "tx:"     | "rx:"
}

table Quote | mark: Str {
  double    | `"`
  single    | "'"
}

// A part of an identifier.
table Piece | written: Str {
  letter    | "a"
  accented  | "é"
  dash      | "-"
  comma     | ","
  bracket   | ")"
  backslash | `\`
  double    | `"`
  single    | "'"
  space     | " "
  tab       | "\t"
  send      | " send=x "
  receipt   | " rx:x"
}

type Pieces = List<Piece> where it.size <= 4
data Mention { is_send: Bool, pieces: Pieces, quote: Quote? }
type Mentions = List<Mention> where it.size <= 4

// The pieces, changed as little as will let them be written with this quote or with none.
fn Mention.id(self) -> Text {
  var id = @pieces.map(piece => piece.written).join("")
  if @quote is some(quote) {
    id = id.replace(quote.mark, "\\{quote.mark}")
    return if id.ends_with(`\`) { "{id}z" } else { id }
  }

  id = id.replace(" ", "_").replace("\t", "_")
  if Quote.all.any(quote => id.starts_with(quote.mark)) { id = "z{id}" }
  if [",", ")", `"`, "'"].any(mark => id.ends_with(mark)) { "{id}z" } else { id }
}

fn Mention.written(self, style: Style) -> Text {
  prefix = if @is_send { style.send } else { style.receive }
  quote = @quote?.mark else ""
  "{prefix}{quote}{@id()}{quote}"
}

fn ids_of(mentions: [Mention], is_send: Bool) -> List<Text> {
  ids = mentions.filter(mention => mention.is_send == is_send).map(mention => mention.id())
  ids.filter(id => id != "" and id != "-")
}

fn expect_ids(text: Str, style: Style, sent: [Text], received: [Text]) {
  var all = Logs()
  all.add("a", "2027-01-06T10:00:00Z {text}", Prefixes { send: style.send, receive: style.receive })
  expect all.lines[0].sent.map(id => id.utf8_lossy()) == sent
  expect all.lines[0].received.map(id => id.utf8_lossy()) == received
}

test "a line names just the identifiers that were written in it" (
  mentions: Mentions,
  style: Style,
) {
  text = mentions.map(mention => mention.written(style)).join(" ")
  expect_ids(text, style, ids_of(mentions, true), ids_of(mentions, false))
}

test "a quote that's never closed loses its own word, and no other" (
  before: Mentions,
  open: Mention,
  quote: Quote,
  style: Style,
) {
  text = before.map(mention => mention.written(style)).join(" ")
  id = Mention { ..open, quote }.id().replace(" ", "_")
  unclosed = "{if open.is_send { style.send } else { style.receive }}{quote.mark}{id}"
  received = ids_of(before, false) + ["last"]
  expect_ids("{text} {unclosed} {style.receive}last", style, ids_of(before, true), received)
}
