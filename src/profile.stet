// What a receiving program understands.

import ./contact { Kind }
import ./syntax { Version }

pub data Profile {
  version: Version,
  // A kind that isn't here is unsupported, apart from the one display name that every card has.
  fields: Map<Kind, Field> = Map(),
  takes_dates_without_year: Bool = false,
}

pub type MaxValues = Int where it >= 1

// What a recipient can keep of one kind of detail.
pub data Field {
  max_values: MaxValues? = none,  // With none, it takes any number.
}

// A recipient that understands all that a version's RFC defines, and no extensions.
pub fn Profile.standard(version: Version) -> Profile {
  var profile = Profile { version, takes_dates_without_year: version is :v4 }
  for kind in Kind.all {
    if standard_field(version, kind) is some(field) { profile.fields[kind] = field }
  }

  profile
}

fn standard_field(version: Version, kind: Kind) -> Field? {
  match (version, kind) {
    (:v3, :anniversary) => none
    (:v3, :display_name) => Field { max_values: 1 }
    else => Field {}
  }
}

internal fn Profile.field(self, kind: Kind) -> Field? {
  if @fields.get(kind) is some(field) { return field }
  if kind is :display_name { Field { max_values: 1 } } else { none }
}

// The most values of a kind that a card may have, or none if there's no limit. A card with two
// structured names, birthdays or anniversaries is invalid, whatever the profile says.
internal fn Field.limit(self, kind: Kind) -> MaxValues? {
  if kind is :name | :birthday | :anniversary { 1 } else { @max_values }
}
