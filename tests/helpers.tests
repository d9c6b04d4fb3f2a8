import cardwriter {
  Address, Card, Date, Field, Kind, Lost, Name, Organization, Profile, Value, Version,
}

// A recipient that takes one kind of detail besides the display name.
pub fn taking(kind: Kind, field: Field, version: Version = :v4) -> Profile {
  Profile { version, fields: Map.of_pairs([(kind, field)]) }
}

// The unfolded lines between a card's version and its end.
pub fn lines_of(card: Card) -> List<Text> {
  lines = card.text.replace("\r\n ", "").lines().map(line => copy line)
  lines[2..lines.size - 1]
}

// The lines of a card for "Ada", apart from those that every such card has.
pub fn body(card: Card) -> List<Text> {
  lines_of(card).filter(line => line is not "FN:Ada" | "N:;;;;")
}

pub fn lost(card: Card) -> List<(Int, Lost)> {
  card.losses.map(loss => (Int(loss.position), loss.lost))
}

pub fn sample(kind: Kind) -> Value {
  match kind {
    :display_name => :display_name("Ada")
    :name => :name(Name { given: "Ada", family: "King" })
    :nickname => :nickname("Bird")
    :organization => :organization(Organization { name: "Engines", units: ["Research"] })
    :job_title => :job_title("Analyst")
    :phone => :phone("111")
    :email => :email("ada@example.org")
    :address => :address(Address { street: "12 Mill Lane", city: "Ockham" })
    :url => :url("https://example.org")
    :birthday => :birthday(Date { year: 1815, month: 12, day: 10 })
    :anniversary => :anniversary(Date { year: 1835, month: 7, day: 8 })
    :note => :note("Likes horses")
  }
}
