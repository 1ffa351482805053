// Finds the messages that the values of a JSON object name.
import ./objects { Value }
import ./words { Mention, Prefixes, Role }

// The field that stands for a prefix.
pub fn name_for(prefix: [u8]) -> [u8] {
  prefix.strip_suffix("=") else prefix.strip_suffix(":") else prefix
}

// Each mention's start and end are positions in its own value.
pub fn mentions(values: [Value], prefixes: Prefixes) -> List<Mention> {
  values.flat_map(value => mentions_in(value, prefixes))
}

fn mentions_in(value: Value, prefixes: Prefixes) -> List<Mention> {
  if value.kind is :other { return [] }
  if role_of(value, prefixes) is some(role) {
    return [Mention { start: 0, end: value.text.size, role, form: :quoted, id: value.text }]
  }

  if value.kind is :string { words.mentions(value.text, prefixes) } else { [] }
}

fn role_of(value: Value, prefixes: Prefixes) -> Role? {
  if value.is_in(name_for(prefixes.send)) { return :send }
  if value.is_in(name_for(prefixes.receive)) { :receipt } else { none }
}
