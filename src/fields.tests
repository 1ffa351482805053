// What the object sends, and then what it receives.
fn named(line: Str, prefixes: Prefixes = Prefixes {}) -> Text {
  values = objects.values_of(line) else panic("the line is an object")
  found = mentions(values, prefixes)
  Role.all.map(role => words.ids(found, role).map(id => id.utf8_lossy()).join("|")).join(" / ")
}

test named {
  `{"send":"(a b).","recv":-1.0e2}`                       => "(a b). / -1.0e2"
  `{"a":[{"b":{"s\u0065nd":"m"}}],"send":"n"}`            => "m|n / "
  `{"send":["a",null,7,"","-",["b","recv=c"],{"x":"d"}]}` => "a|7 / c"
  `{"send":true,"send":{"id":"a","recv":"b"},"recv":[]}`  => " / b"
  `{"send":"a recv=b"}`                                   => "a recv=b / "
  `{"Send":"a","resend":"b","send=":"c","recv=d":"e"}`    => " / "
  `{"a":"x\nsend=m,","b":["recv=\"job 1\""]}`             => "m / job 1"
  `{"a":"call(send=m)","b":"msg=\"recv=n ok\""}`          => "m / n"
  `{"a":"send=","b":"m","c":"recv='n","d":"o'"}`          => " / "
}

test "a field's name is its prefix less one final = or :" {
  line = `{"tx":"a","tx:":"b","rx-":"c","rx":"d","send":"e"}`
  expect named(line, Prefixes { send: "tx:=", receive: "rx-" }) == "b / c"
}
