// Each value as FIELD=TEXT, with ^ in front if it's at the top level.
fn listed(line: Str) -> Text {
  values = values_of(line) else return "no object"
  values
    .map(value => {
      text = value.text.utf8_lossy()
      shown = match value.kind {
        :string => "'{text}'"
        :number => text
        :other => "_"
      }

      "{if value.is_top { "^" } else { "" }}{value.field?.utf8_lossy() else "?"}={shown}"
    })
    .join(" ")
}

test listed {
  `{}`                                      => ""
  ` { "a" : "b:" , "a":-1.50E+3 ,"c":null}` => "^a='b:' ^a=-1.50E+3 ^c=_"
  `{"a":[1,[2],{"b":3},4],"c":{"d":[5]}}`   => "^a=_ a=1 a=_ ?=2 a=_ b=3 a=4 ^c=_ d=_ d=5"
  `{"\u0061":"\"}\\","b":"\/\t\u00e9\ud83d\ude00"}` => "^a='\"}\\' ^b='/\té😀'"
  `[{}]`                                    => "no object"
  `"a"`                                     => "no object"
  `{"a":1} x`                               => "no object"
  `{"a":1}{}`                               => "no object"
  `{"a":1,}`                                => "no object"
  `{"a":NaN}`                               => "no object"
  `{"a":[[01]]}`                            => "no object"
  `{"a":[["\x"]]}`                          => "no object"
  `{"a":[["\u12"]]}`                        => "no object"
  `{"a":[[}]}`                              => "no object"
  `{"a":"b`                                 => "no object"
}

test "halves of surrogate pairs stay different" {
  values = values_of(`{"a":["\ud83d","\ud83e","\ude3d","\ufffd","\uD83D"]}`) else panic("an object")
  expect Set.of(values[1..].map(value => value.text)).size == 4 and values[1] == values[5]
}

test "an object may be nested to any depth" {
  values = values_of(`{"a":[`.repeat(20_000) + "7" + "]}".repeat(20_000)) else panic("an object")
  expect values.size == 40_000 and values[39_999].text == "7"
}

// The same list, made from the json library's tree.
fn add_library_values(
  edit values: List<Value>,
  node: json.Node,
  field: Name?,
  is_item: Bool,
  is_top: Bool,
) {
  values.push(match node.value() {
    :text(text) => Value { field, is_top, kind: :string, text: text.bytes }
    :number(text) => Value { field, is_top, kind: :number, text: text.bytes }
    else => Value { field, is_top, kind: :other, text: [] }
  })

  match node.value() {
    :list(items) => for item in items {
      add_library_values(edit values, item, if is_item { none } else { field }, true, false)
    }
    :object(members) => for member in members {
      add_library_values(edit values, member.value, Frozen.of(copy member.name.bytes), false, false)
    }
    else => {}
  }
}

fn library_values(line: [u8]) -> List<Value>? {
  document = json.parse_with(line, json.Options { allow_duplicates: true }) catch _ { return none }
  :object(members) = document.root().value() else return none
  var values = List<Value>()
  for member in members {
    add_library_values(edit values, member.value, Frozen.of(copy member.name.bytes), false, true)
  }

  values
}

test "any string reads back from JSON" (name: Text, text: Text) {
  expect values_of("\{{json.quote(name)}:{json.quote(text)}}")
    == [Value { field: Frozen.of(copy name.bytes), is_top: true, kind: :string, text: text.bytes }]
}

test "a line with any one byte changed or lost is read as the library reads it" {
  line = `{"a":[1, -2.5e3,["b\n"],{"c":"\u00e9\\"}],"d" :{"e":true,"":{}},"a":"é\""}`.bytes
  for at in 0..line.size {
    changes = List.filled_by(256, byte => concat([line[..at], [u8(byte)], line[at + 1..]]))
    for damaged in changes + [copy line[..at], concat([line[..at], line[at + 1..]])] {
      expect values_of(damaged) == library_values(damaged)
    }
  }
}
