fn explained(lost: Lost, is_in_note: Bool) -> Text {
  detail = Detail { value: :phone("111"), label: "Office fax" }
  "{Loss { position: 1, detail, lost, is_in_note }}".trim_prefix("Phone (Office fax): 111 - ")
}

test explained {
  :value(:unsupported), false  => "the recipient has no such field"
  :value(:blank), false        => "it is blank"
  :value(:needs_year), false   => "the recipient needs a year"
  :label([]), true             => "its label was dropped (kept in the note)"
  :label([:work, :fax]), false => "its label became work, fax"
  :preference, false           => "its preference isn't marked"
  :parts, false                => "its parts were joined into one text"
  :url_spelling, false         => "a backslash or a line break was percent-encoded"
  :control_characters, false   => "control characters were removed"
}
