// What a receiving program understands.

import ./contact { Kind, Value }
import ./labels/standard { Label }
import ./syntax { Version }

pub data Profile {
  version: Version,
  // A kind that isn't here is unsupported, apart from the one display name that every card has.
  fields: Map<Kind, Field> = Map(),
  takes_dates_without_year: Bool = false,
  // Whether a value or a label that would be lost may go in the note, if the recipient has one.
  moves_to_note: Bool = false,
  // What the caller's own labels fall under, as "Büro" does under `:work`.
  broader_labels: Map<Text, List<Label>> = Map(),
}

pub type MaxValues = Int where it >= 1

// What a recipient can keep of one kind of detail.
pub data Field {
  max_values: MaxValues? = none,  // With none, it takes any number.
  labels: List<Label> = [],
  takes_custom_labels: Bool = false,  // Whether it reads any text in an X-ABLabel line.
  takes_preference: Bool = false,
  // If not, a name, an organization or an address is joined into one text.
  takes_parts: Bool = true,
}

// A recipient that follows a version's standard, and understands no extensions.
pub fn Profile.standard(version: Version) -> Profile {
  var profile = Profile { version, takes_dates_without_year: version is :v4 }
  for kind in Kind.all {
    if standard_field(version, kind) is some(field) { profile.fields[kind] = field }
  }

  profile
}

fn standard_field(version: Version, kind: Kind) -> Field? {
  match (version, kind) {
    (:v2_1 | :v3, :anniversary) | (:v2_1, :nickname) => none
    (:v2_1 | :v3, :display_name) => Field { max_values: 1 }
    (:v2_1 | :v3, :phone) => ranked_field([:home, :work, :voice, :cell, :fax, :pager, :video, :car])
    (:v2_1 | :v3, :address) => ranked_field([:home, :work, :postal, :parcel])
    (:v2_1 | :v3, :email) => ranked_field([])
    (:v2_1 | :v3, _) | (:v4, :name | :birthday | :anniversary) => Field {}
    (:v4, :phone) =>
      ranked_field([:home, :work, :voice, :cell, :fax, :pager, :text, :video, :textphone])
    (:v4, _) => ranked_field([:home, :work])
  }
}

fn ranked_field(take labels: List<Label>) -> Field { Field { labels, takes_preference: true } }

internal spec fn Profile.supports(self, kind: Kind) -> Bool {
  kind is :display_name or @fields.has(kind)
}

// What the recipient takes along with a value of a kind that it supports.
internal spec fn Profile.terms_for(self, kind: Kind) -> Field { @fields.get(kind) else Field {} }

// Whether a value could be written, if no other took its place.
internal spec fn Profile.can_take(self, value: Value) -> Bool {
  opaque

  value.is_visible() and @supports(value.kind()) and not @needs_year_in(value)
}

internal spec fn Profile.needs_year_in(self, value: Value) -> Bool {
  value.date() is some(date) and date.year is none and not @takes_dates_without_year
}

// How many of the offered values of a kind a card has room for.
internal spec fn Profile.room_for(self, kind: Kind, offered: Int) -> Int {
  room = match (@fields.get(kind), kind) {
    (none, :display_name) => 1
    (none, _) => 0
    (some(_), :name | :birthday | :anniversary) => 1
    (some(field), _) => field.max_values else offered
  }

  min(offered, room)
}

internal fn Profile.field(self, kind: Kind) -> Field? {
  if @fields.get(kind) is some(field) { return field }
  if kind is :display_name { Field { max_values: 1 } } else { none }
}

// The most values of a kind that a card may have, or none if there's no limit. A card with two
// structured names, birthdays or anniversaries is invalid, whatever the profile says.
internal fn Field.limit(self, kind: Kind) -> MaxValues? {
  if kind is :name | :birthday | :anniversary { 1 } else { @max_values }
}
