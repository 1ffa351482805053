// What the user typed, as bytes, since neither a log nor an argument has to be UTF-8.
//
// The cli library hands over each argument as text in which such bytes are escaped, so that text
// would never match them in a log. Only this module deals with the escapes. Declare an option's
// value as an Argument, compare its `bytes`, and interpolate it to show it.
import system

pub data Argument { bytes: List<u8> }

// Takes text from the cli library. That needs its own types for a file, and for a value that may
// start with a dash, so those are converted by calling this.
pub fn Argument.of(escaped: Str) -> Argument { Argument { bytes: system.raw_name_bytes(escaped) } }

// `decode_file_name` is how the library escapes what was typed.
pub proof fn typed_bytes_come_back(typed: [u8]) {
  claim Argument.of(system.decode_file_name(typed)).bytes == typed
}

// The escapes are put back, so that a message shows one U+FFFD for each byte that isn't UTF-8.
pub Argument is Shown {
  fn text(self) -> Text { system.decode_file_name(@bytes) }
}

pub Argument is FromText {
  fn read(text: Str) -> Argument? { Argument.of(text) }
}
