// A contact as the caller describes it, whoever will receive it.

part proofs/contact

import time
import ./text/blanks {
  is_blank, is_numbered, is_visible, joins_visibly, starts_visibly, starts_with_digit,
}
import ./text/cleaning { cleaned, has_unwritable, loses_characters }
import ./text/containing { includes_all, includes_around, join_includes }
import ./text/urls { percent_encoded }

pub data Contact { details: List<Detail> }

// The label is any text, such as "Work fax" or "Boat". A blank one means that there is none.
pub data Detail { value: Value, label: Text = "", preference: Preference? = none }

// As in vCard 4.0, 1 is the most preferred.
pub type Preference = Int where 1 <= it <= 100

pub type Value =
  | display_name(Text)
  | name(Name)
  | nickname(Text)
  | organization(Organization)
  | job_title(Text)
  | phone(Text)
  | email(Text)
  | address(Address)
  | url(Text)
  | birthday(Date)
  | anniversary(Date)
  | note(Text)

// A card lists its fields in this order.
pub table Kind | title: Str {
  display_name | "Display name"
  name         | "Name"
  nickname     | "Nickname"
  organization | "Organization"
  job_title    | "Job title"
  phone        | "Phone"
  email        | "Email"
  address      | "Address"
  url          | "URL"
  birthday     | "Birthday"
  anniversary  | "Anniversary"
  note         | "Note"
}

pub data Name {
  prefix: Text = "",
  given: Text = "",
  middle: Text = "",
  family: Text = "",
  suffix: Text = "",
}

// The units go from the largest to the smallest.
pub data Organization { name: Text, units: List<Text> = [] }

pub data Address {
  po_box: Text = "",
  apartment: Text = "",
  street: Text = "",
  city: Text = "",
  region: Text = "",
  postal_code: Text = "",
  country: Text = "",
}

// The parts in the order that both a card and an envelope have them.
internal fn Address.parts(self) -> List<Text> {
  [@po_box, @apartment, @street, @city, @region, @postal_code, @country]
}

// Among the other parts, a box's bare number would be read as a house's. So it's named.
fn Address.parts_for_joining(self) -> List<Text> {
  claim result.filter(part => is_visible(part)).map(part => part.bytes)
    == Value.address(self).readable_texts()

  if not starts_with_digit(@po_box) { return @parts() }
  parts = Address { ..self, po_box: "PO Box {@po_box}" }.parts()
  proof starts_visibly(parts[0])
  proof rewords_first(@parts(), parts)
  parts
}

// A day of the calendar, whose year may be unknown.
pub data Date { year: Int? = none, month: Int, day: Int } where is_real_day(year, month, day)

const month_names: List<Text> = [
  "January", "February", "March", "April", "May", "June", "July", "August", "September", "October",
  "November", "December",
]

// The month is spelled out, since people disagree about whether it comes before the day.
pub Date is Shown {
  fn text(self) -> Text {
    claim result.bytes == @in_words()
    claim is_visible(result) by { starts_visibly(result) }

    day_and_month = "{@day} {month_names[@month - 1]}"
    if @year is some(year) { "{day_and_month} {year}" } else { day_and_month }
  }
}

// Returns none if there's no such day, or the year is outside 0 to 9999.
pub fn Date.checked(year: Int?, month: Int, day: Int) -> Date? {
  if is_real_day(year, month, day) { Date { year, month, day } } else { none }
}

fn is_real_day(year: Int?, month: Int, day: Int) -> Bool {
  any_leap_year = 2000
  time.Date.of(year else any_leap_year, month, day) is not none
}

// Starts a contact, whose first detail is the name to show for it.
pub fn Contact.new(take display_name: Text) -> Contact {
  Contact { details: [Detail { value: :display_name(display_name) }] }
}

pub fn Contact.add(
  edit self,
  take value: Value,
  take label: Text = "",
  preference: Preference? = none,
) {
  @details.push(Detail { value, label, preference })
}

internal fn Detail.has_label(self) -> Bool { not is_blank(@label) }

internal fn Detail.has_unwritable(self) -> Bool {
  claim if @loses_characters() { result }
  claim if result and @value.date() is none { @loses_characters() }

  has_unwritable(@label) or @value.parts().any(part => has_unwritable(part))
}

// Shows a detail as "Phone (Boat): 555 0100".
pub Detail is Shown {
  fn text(self) -> Text {
    claim includes_all(result, @readable_texts())

    title = @value.kind().title
    heading = if @has_label() { "{title} ({@label}): " } else { "{title}: " }
    value = @value.text()
    proof includes_around(heading, value, [], @value.readable_texts())
    heading + value
  }
}

pub Value is Shown {
  fn text(self) -> Text {
    claim includes_all(result, @readable_texts())
    claim result.bytes == @joined()
    claim if @is_visible() { is_visible(result) }

    var shown = if self is :address(address) { address.parts_for_joining() } else { @parts() }
    shown.retain(part => not is_blank(part))
    separator = if self is :name(_) { " " } else { ", " }
    proof join_includes(@readable_texts(), separator)
    proof joins_visibly(shown, separator)
    shown.join(separator)
  }
}

pub fn Value.kind(self) -> Kind {
  // Other claims use this function, so it's checked from the other side.
  claim match result {
    :display_name => self is :display_name(_)
    :name => self is :name(_)
    :nickname => self is :nickname(_)
    :organization => self is :organization(_)
    :job_title => self is :job_title(_)
    :phone => self is :phone(_)
    :email => self is :email(_)
    :address => self is :address(_)
    :url => self is :url(_)
    :birthday => self is :birthday(_)
    :anniversary => self is :anniversary(_)
    :note => self is :note(_)
  }

  match self {
    :display_name(_) => :display_name
    :name(_) => :name
    :nickname(_) => :nickname
    :organization(_) => :organization
    :job_title(_) => :job_title
    :phone(_) => :phone
    :email(_) => :email
    :address(_) => :address
    :url(_) => :url
    :birthday(_) => :birthday
    :anniversary(_) => :anniversary
    :note(_) => :note
  }
}

// A value's texts, in the order that a person reads them.
internal fn Value.parts(self) -> List<Text> {
  claim if @date() is some(date) {
    result.size == 1 and is_visible(result[0]) and result[0].bytes == date.in_words()
  } else {
    result == @texts()
  }

  match self {
    :display_name(text) | :nickname(text) | :job_title(text) | :note(text) => [text]
    :phone(text) | :email(text) | :url(text) => [text]
    :name(name) => [name.prefix, name.given, name.middle, name.family, name.suffix]
    :organization(organization) => [organization.name] + organization.units
    :address(address) => address.parts()
    :birthday(date) | :anniversary(date) => ["{date}"]
  }
}

internal fn Value.is_blank(self) -> Bool {
  claim result == not @is_visible()

  @parts().all(part => is_blank(part))
}

internal fn Value.lacks_year(self) -> Bool {
  self is :birthday(date) | :anniversary(date) and date.year is none
}

internal spec fn Value.is_visible(self) -> Bool {
  @date() is not none or any text in @texts() { is_visible(text) }
}

internal spec fn Value.date(self) -> Date? {
  if self is :birthday(date) | :anniversary(date) { date } else { none }
}

// Every text that the caller put in a value. Claims use this in place of `parts`, to check it.
internal spec fn Value.texts(self) -> [Text] {
  match self {
    :display_name(text) | :nickname(text) | :job_title(text) | :note(text) => [text]
    :phone(text) | :email(text) | :url(text) => [text]
    :name(Name { prefix, given, middle, family, suffix }) => [prefix, given, middle, family, suffix]
    :organization(Organization { name, units }) => [name] + units
    :address(Address { po_box, apartment, street, city, region, postal_code, country }) => [
      po_box,
      apartment,
      street,
      city,
      region,
      postal_code,
      country,
    ]
    :birthday(_) | :anniversary(_) => []
  }
}

internal spec fn Detail.loses_characters(self) -> Bool {
  opaque

  loses_characters(@label) or any text in @value.texts() { loses_characters(text) }
}

internal spec fn Value.is_respelled(self) -> Bool {
  opaque

  self is :url(url) and percent_encoded(cleaned(url)) != cleaned(url)
}

// What a person has to be able to read, for a detail to count as kept in a text.
internal spec fn Detail.readable_texts(self) -> [[u8]] {
  @value.readable_texts() + if is_visible(@label) { [@label.bytes] } else { [] }
}

internal spec fn Value.readable_texts(self) -> [[u8]] {
  opaque

  claim every text in result { is_utf8(text) }

  if @date() is some(date) { return [date.in_words()] }
  texts = @texts().filter(text => is_visible(text)).map(text => text.bytes)

  // A box's number isn't kept by itself, since it would be read as a house's.
  if self is :address(address) and is_numbered(address.po_box) {
    ["PO Box ".bytes + address.po_box.bytes] + texts[1..]
  } else {
    texts
  }
}

// A value as one text, as the note has it.
internal spec fn Value.joined(self) -> [u8] {
  opaque

  @readable_texts().join(if self is :name(_) { " " } else { ", " })
}

spec fn Date.in_words(self) -> [u8] {
  day_and_month = signed_decimal(@day) + " " + (month_names.get(@month - 1) else "").bytes
  if @year is some(year) { day_and_month + " " + signed_decimal(year) } else { day_and_month }
}
