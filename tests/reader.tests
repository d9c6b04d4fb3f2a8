// A strict vCard reader, which follows the RFCs and vCard 2.1, and shares no code with the package.

import cardwriter { Kind, Label, Version }
import codec

pub data ReadField {
  group: Text?,
  name: Text,
  parameters: Map<Text, Text>,
  parts: List<Text>,
  custom_label: Text? = none,
}

// The values of the TYPE parameter.
pub fn ReadField.types(self) -> List<Text> {
  types = @parameters.get("TYPE") else return []
  types.split(',').map(name => copy name)
}

pub fn ReadField.labels(self) -> List<Label> {
  @types()
    .filter(name => name != "pref")
    .map(name => Label.from_name(name) else panic("an unknown type"))
}

// The name of the field that a reader looks in for a kind of value.
pub fn name_of(kind: Kind, version: Version) -> Text {
  match kind {
    :display_name => "FN"
    :name => "N"
    :organization => "ORG"
    :job_title => "TITLE"
    :phone => "TEL"
    :address => "ADR"
    :birthday => "BDAY"
    :nickname if version is :v2_1 => "X-NICKNAME"
    :anniversary if version is not :v4 => "X-ANNIVERSARY"
    :nickname | :email | :url | :anniversary | :note => kind.name.upper_ascii()
  }
}

// Returns the fields after the version, with each custom label attached to its field.
pub fn read_card(text: Str) -> List<ReadField> {
  ended = text.strip_suffix("\r\n") else panic("the last line isn't ended")
  is_2_1 = text.starts_with("BEGIN:VCARD\r\nVERSION:2.1\r\n")
  lines = if is_2_1 { rejoined(ended) } else { unfolded(ended) }
  expect lines[0] == "BEGIN:VCARD" and lines[1].starts_with("VERSION:")
  expect lines.last() == "END:VCARD"

  var fields = List<ReadField>()
  for line in lines[2..lines.size - 1] {
    field = if is_2_1 { read_2_1_field(line) } else { read_field(line) }
    if field.name != "X-ABLabel" {
      fields.push(field)
      continue
    }

    expect field.group is not none and field.parts.size == 1
    expect fields.count(other => other.group == field.group) == 1
    for edit other in fields {
      if other.group == field.group { other.custom_label = field.parts[0] }
    }
  }

  fields
}

fn unfolded(text: Str) -> List<Text> {
  var lines = List<Text>()
  for line in text.split_text("\r\n") {
    expect line.size <= 75
    expect line.bytes.all(byte => byte == '\t' or (byte >= ' ' and byte != 0x7f))
    expect line.char_list().all(c => c is not '\u{85}' | '\u{2028}' | '\u{2029}')
    if line[0] is ' ' | '\t' { lines[lines.size - 1].add(line[1..]) } else { lines.push(line) }
  }

  lines
}

fn read_field(line: Str) -> ReadField {
  (head, some(value)) = line.cut(':') else panic("a line has no colon")
  words = head.split(';').list()
  var parameters = Map<Text, Text>()
  for word in words[1..] {
    (key, some(setting)) = word.cut('=') else panic("a parameter has no value")
    parameters[key] = setting
  }

  (group, name) = group_and_name(words[0])
  ReadField {
    group,
    name,
    parameters,
    parts: if name == "URL" { [value] } else { read_parts(value) },
  }
}

fn group_and_name(word: Str) -> (Text?, Text) {
  (before_dot, after_dot) = word.cut('.')
  if after_dot is some(name) { (before_dot, name) } else { (none, before_dot) }
}

fn read_parts(value: Str) -> List<Text> {
  var parts = List<Text>(), part = "", is_escaped = false
  for c in value.chars {
    if is_escaped {
      expect c is 'n' | ',' | ';' | '\\'
      part.push_char(if c == 'n' { '\n' } else { c })
      is_escaped = false
      continue
    }

    match c {
      '\\' => is_escaped = true
      ';' => parts.push(replace(edit part, ""))
      ',' => panic("a bare comma splits a value in two")
      else => part.push_char(c)
    }
  }

  expect not is_escaped
  parts + [part]
}

const encoding_parameters = ";CHARSET=UTF-8;ENCODING=QUOTED-PRINTABLE"

// Joins the lines of a 2.1 card at their soft breaks, which only an encoded value may have.
fn rejoined(text: Str) -> List<Text> {
  var lines = List<Text>(), is_continued = false
  for line in text.split_text("\r\n") {
    expect line.bytes.all(byte => byte is ' '..='~') and line[0] != ' '
    expect line.size <= 75 or line.cut(':').1 == "="
    if is_continued {
      expect not line.has(':')
      _ = decoded(line.trim_suffix("="))  // Each line has only whole characters.
      lines[lines.size - 1].add(line.trim_suffix("="))
    } else {
      expect not line.ends_with("=") or line.cut(':').0.ends_with(encoding_parameters)
      lines.push(line.trim_suffix("="))
    }

    is_continued = line.ends_with("=")
  }

  expect not is_continued
  lines
}

// Bare words are returned as the TYPE parameter that they're short for.
fn read_2_1_field(line: Str) -> ReadField {
  (head, some(written)) = line.cut(':') else panic("a line has no colon")
  words = head.trim_suffix(encoding_parameters).split(';').list()
  expect words[1..].all(word => not word.is_empty() and word.bytes.all(byte => byte is 'A'..='Z'))
  var parameters = Map<Text, Text>(), value: Text = written
  if words.size > 1 { parameters["TYPE"] = words[1..].join(",").lower_ascii() }
  if head.ends_with(encoding_parameters) {
    lines = decoded(written).split_text("\r\n").map(each_line => copy each_line)
    expect lines.all(each_line => not each_line.has('\r') and not each_line.has('\n'))
    value = lines.join("\n")
  }

  (group, name) = group_and_name(words[0])
  parts: List<Text> = if name is "N" | "ORG" | "ADR" { read_2_1_parts(value) } else { [value] }
  ReadField { group, name, parameters, parts }
}

fn decoded(written: Str) -> Text {
  pieces = written.split('=').list()
  var bytes = copy pieces[0].bytes
  for piece in pieces[1..] {
    expect piece[..2] == piece[..2].upper_ascii()
    bytes.append(codec.from_hex(piece[..2]) else panic("an escape isn't two hex digits"))
    bytes.extend(piece[2..])
  }

  bytes.into_text() else panic("a character is split")
}

fn read_2_1_parts(value: Str) -> List<Text> {
  var parts = List<Text>(), part = "", is_escaped = false
  for c in value.chars {
    expect not is_escaped or c is ';' | '\\'
    match c {
      ';' if not is_escaped => parts.push(replace(edit part, ""))
      '\\' if not is_escaped => {}
      else => part.push_char(c)
    }

    is_escaped = c == '\\' and not is_escaped
  }

  expect not is_escaped
  parts + [part]
}

test "it reads groups, parameters, escapes and folds" {
  [field] = read_card(
    "BEGIN:VCARD\r\nVERSION:4.0\r\na.ORG;PREF=1:ABC\\\r\n , Inc.;Sales\r\na.X-ABLabel:Job\r\nEND:VCARD\r\n"
  ) else panic("the card has one field")
  expect field.name == "ORG" and field.parameters.get("PREF") == "1"
  expect field.parts == ["ABC, Inc.", "Sales"] and field.custom_label == "Job"
}

test "it reads bare labels, soft breaks and the two escapes of 2.1" {
  lines: List<Text> = [
    "BEGIN:VCARD",
    "VERSION:2.1",
    `a.ORG;WORK;PREF;CHARSET=UTF-8;ENCODING=QUOTED-PRINTABLE:A\=`,
    `;B,=C3=A9\\;x=0D=`,
    "=0Ay",
    `a.X-ABLabel:a;\n=41`,
    "END:VCARD\r\n",
  ]
  [field] = read_card(lines.join("\r\n")) else panic("the card has one field")
  expect field.name == "ORG" and field.parameters.get("TYPE") == "work,pref"
  expect field.parts == ["A;B,é\\", "x\ny"] and field.custom_label == `a;\n=41`
}
