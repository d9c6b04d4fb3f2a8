import cardwriter {
  Address, Card, Contact, Date, Field, Kind, Lost, Name, Organization, Profile, Value, Version,
}

// A recipient that takes one kind of detail besides the display name.
pub fn taking(kind: Kind, field: Field, version: Version = :v4) -> Profile {
  Profile { version, fields: Map.of_pairs([(kind, field)]) }
}

// A contact with a phone for each label, numbered 111, 222 and so on.
pub fn ada_with_phones(labels: [Text]) -> Contact {
  var ada = Contact.new("Ada")
  for at, label in labels { ada.add(:phone("{111 * (at + 1)}"), label) }
  ada
}

// The unfolded lines between a card's version and its end.
pub fn lines_of(card: Card) -> List<Text> {
  lines = card.text.replace("\r\n ", "").lines().map(line => copy line)
  lines[2..lines.size - 1]
}

// The lines of a card for "Ada", apart from those that every such card of its version has.
pub fn body(card: Card) -> List<Text> {
  required_name: Str? = match card.text.lines()[1] {
    "VERSION:2.1" => "N:;Ada;;;"
    "VERSION:3.0" => "N:;;;;"
    else => none
  }

  lines_of(card).filter(line => line != "FN:Ada" and required_name != line)
}

pub fn lost(card: Card) -> List<(Int, Lost)> {
  card.losses.map(loss => (Int(loss.position), loss.lost))
}

pub fn sample(kind: Kind) -> Value {
  match kind {
    :display_name => :display_name("Ada")
    :name => :name(Name { given: "Ada", family: "King" })
    :nickname => :nickname("Bird")
    :organization => :organization(Organization { name: "Engines", units: ["Research"] })
    :job_title => :job_title("Analyst")
    :phone => :phone("111")
    :email => :email("ada@example.org")
    :address => :address(Address { street: "12 Mill Lane", city: "Ockham" })
    :url => :url("https://example.org")
    :birthday => :birthday(Date { year: 1815, month: 12, day: 10 })
    :anniversary => :anniversary(Date { year: 1835, month: 7, day: 8 })
    :note => :note("Likes horses")
  }
}
