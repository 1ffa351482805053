// Finds the messages that the values of a JSON object name.
import ./objects { Value }
import ./words { Mention, Prefixes, Role }

// The field that stands for a prefix.
pub fn name_for(prefix: [u8]) -> [u8] {
  prefix.strip_suffix("=") else prefix.strip_suffix(":") else prefix
}

spec fn is_in_field_for(value: Value, prefix: [u8]) -> Bool {
  name = value.field else return false
  name[..] == if prefix.last() is some('=' | ':') { prefix[..prefix.size - 1] } else { prefix }
}

spec fn is_whole_mention(value: Value, role: Role, found: [Mention]) -> Bool {
  found.size == 1
    and found[0].role == role
    and found[0].id == value.text
    and found[0].form is :json_value
}

spec fn are_mentions_in(value: Value, prefixes: Prefixes, found: [Mention]) -> Bool {
  match value.kind {
    :string | :number if is_in_field_for(value, prefixes.send) =>
      is_whole_mention(value, :send, found)
    :string | :number if is_in_field_for(value, prefixes.receive) =>
      is_whole_mention(value, :receipt, found)
    :string => words.are_mentions_of(value.text, prefixes, found)
    :number | :other => found.is_empty()
  }
}

// `found` has the mentions of each value in turn, and nothing else.
pub spec fn are_mentions_of(values: [Value], prefixes: Prefixes, found: [Mention]) -> Bool {
  last = values.last() else return found.is_empty()
  any split in 0..=found.size {
    are_mentions_of(values[..values.size - 1], prefixes, found[..split])
      and are_mentions_in(last, prefixes, found[split..])
  }
}

// Each mention's start and end are positions in its own value.
pub fn mentions(values: [Value], prefixes: Prefixes) -> List<Mention> {
  claim are_mentions_of(values, prefixes, result)

  var found = List<Mention>()
  for value in values {
    spec earlier = found
    own = mentions_in(value, prefixes)
    found.extend(own)
    prove found[..earlier.size] == earlier and found[earlier.size..] == own
  }

  found
}

fn mentions_in(value: Value, prefixes: Prefixes) -> List<Mention> {
  claim are_mentions_in(value, prefixes, result)

  if value.kind is :other { return [] }
  if role_of(value, prefixes) is some(role) {
    return [Mention { start: 0, end: value.text.size, role, form: :json_value, id: value.text }]
  }

  if value.kind is :string { words.mentions(value.text, prefixes) } else { [] }
}

fn role_of(value: Value, prefixes: Prefixes) -> Role? {
  if value.is_in(name_for(prefixes.send)) { return :send }
  if value.is_in(name_for(prefixes.receive)) { :receipt } else { none }
}
