import cardwriter { Card, Field, Kind, Lost, Profile, Version }

// A recipient that takes one kind of detail besides the display name.
pub fn taking(kind: Kind, field: Field, version: Version = :v4) -> Profile {
  Profile { version, fields: Map.of_pairs([(kind, field)]) }
}

// The unfolded lines of a card for "Ada", apart from those that every such card has.
pub fn body(card: Card) -> List<Text> {
  usual = ["BEGIN:VCARD", "VERSION:3.0", "VERSION:4.0", "FN:Ada", "N:;;;;", "END:VCARD"]
  card.text.replace("\r\n ", "").lines().filter(line => not usual.has(line)).map(line => copy line)
}

pub fn lost(card: Card) -> List<(Int, Lost)> {
  card.losses.map(loss => (Int(loss.position), loss.lost))
}
