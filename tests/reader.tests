// A strict vCard reader, which follows the RFCs and shares no code with the package.

import cardwriter { Kind, Version }

pub data ReadField {
  group: Text?,
  name: Text,
  parameters: Map<Text, Text>,
  parts: List<Text>,
  custom_label: Text? = none,
}

// The name of the field that a reader looks in for a kind of value.
pub fn name_of(kind: Kind, version: Version) -> Text {
  match kind {
    :display_name => "FN"
    :name => "N"
    :organization => "ORG"
    :job_title => "TITLE"
    :phone => "TEL"
    :address => "ADR"
    :birthday => "BDAY"
    :anniversary if version is :v3 => "X-ANNIVERSARY"
    :nickname | :email | :url | :anniversary | :note => kind.name.upper_ascii()
  }
}

// Returns the fields after the version, with each custom label attached to its field.
pub fn read_card(text: Str) -> List<ReadField> {
  var lines = List<Text>()
  ended = text.strip_suffix("\r\n") else panic("the last line isn't ended")
  for line in ended.split_text("\r\n") {
    expect line.size <= 75
    expect line.bytes.all(byte => byte == '\t' or (byte >= ' ' and byte != 0x7f))
    expect line.char_list().all(c => c is not '\u{85}' | '\u{2028}' | '\u{2029}')
    if line[0] is ' ' | '\t' { lines[lines.size - 1].add(line[1..]) } else { lines.push(line) }
  }

  expect lines[0] == "BEGIN:VCARD" and lines[1].starts_with("VERSION:")
  expect lines.last() == "END:VCARD"

  var fields = List<ReadField>()
  for line in lines[2..lines.size - 1] {
    field = read_field(line)
    if field.name != "X-ABLabel" {
      fields.push(field)
      continue
    }

    expect field.group is not none and field.parts.size == 1
    expect fields.count(other => other.group == field.group) == 1
    for edit other in fields {
      if other.group == field.group { other.custom_label = field.parts[0] }
    }
  }

  fields
}

fn read_field(line: Str) -> ReadField {
  (head, some(value)) = line.cut(':') else panic("a line has no colon")
  words = head.split(';').list()
  var parameters = Map<Text, Text>()
  for word in words[1..] {
    (key, some(setting)) = word.cut('=') else panic("a parameter has no value")
    parameters[key] = setting
  }

  (before_dot, after_dot) = words[0].cut('.')
  name = after_dot else before_dot
  group: Text? = if after_dot is none { none } else { before_dot }
  ReadField {
    group,
    name,
    parameters,
    parts: if name == "URL" { [value] } else { read_parts(value) },
  }
}

fn read_parts(value: Str) -> List<Text> {
  var parts = List<Text>(), part = "", is_escaped = false
  for c in value.chars {
    if is_escaped {
      expect c is 'n' | ',' | ';' | '\\'
      part.push_char(if c == 'n' { '\n' } else { c })
      is_escaped = false
      continue
    }

    match c {
      '\\' => is_escaped = true
      ';' => parts.push(replace(edit part, ""))
      ',' => panic("a bare comma splits a value in two")
      else => part.push_char(c)
    }
  }

  expect not is_escaped
  parts + [part]
}

test "it reads groups, parameters, escapes and folds" {
  [field] = read_card(
    "BEGIN:VCARD\r\nVERSION:4.0\r\na.ORG;PREF=1:ABC\\\r\n , Inc.;Sales\r\na.X-ABLabel:Job\r\nEND:VCARD\r\n"
  ) else panic("the card has one field")
  expect field.name == "ORG" and field.parameters.get("PREF") == "1"
  expect field.parts == ["ABC, Inc.", "Sales"] and field.custom_label == "Job"
}
