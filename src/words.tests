fn named(text: Str, role: Role, prefixes: Prefixes = Prefixes {}) -> List<Text> {
  ids(mentions(text, prefixes), role).map(id => id.utf8_lossy())
}

fn sent(text: Str) -> List<Text> { named(text, :send) }

test sent {
  `send=a,b send=a,c.`               => ["a,b", "a,c"]
  `send=f(x) send="f(x)"`            => ["f(x", "f(x)"]
  `send="a\"b" send='a"b'`           => [`a\"b`, `a"b`]
  `send="a\\" send=b`                => ["b"]
  `send="a send="b"`                 => ["a send="]
  `send="a"send=b send=c`            => ["a", "c"]
  `send=a,send=b`                    => ["a,send=b"]
  `send=" " send=--`                 => [" ", "--"]
  `call(send=a) <send=b> )send=c`    => ["a"]
  `send=[]; send=)( send='{[]}'`     => []
  `send=[m] send=[-] send="[ ]"`     => ["[m", "[-", "[ ]"]
  `send=[],[] send=<> send="[],"`    => ["[],[", "<>", "[],"]
  `resend=a x,send=b f(resend=c)`    => []
  `resend=a(send=b) f(x)[send=c]`    => ["b", "c"]
  `recv=f(send=a) f(send=g(send=b))` => ["g(send=b"]
}

test "a prefix that begins with an opener is matched as it was given" {
  nested = Prefixes { send: "(id=", receive: "id=" }
  expect named("(id=a [(id=b [id=c", :send, nested) == ["a", "b"]
  expect named("(id=a [(id=b [id=c", :receipt, nested) == ["c"]

  json = Prefixes { send: `"tx":`, receive: `"rx":` }
  expect named(`{"tx":"job 1", "rx":7}`, :send, json) == ["job 1"]
  expect named(`{"tx":"job 1", "rx":7}`, :receipt, json) == ["7"]
}
