// A contact as the caller describes it, whoever will receive it.

import time

pub data Contact { details: List<Detail> }

pub data Detail { value: Value }

pub type Value =
  | display_name(Text)
  | name(Name)
  | nickname(Text)
  | organization(Organization)
  | job_title(Text)
  | phone(Text)
  | email(Text)
  | address(Address)
  | url(Text)
  | birthday(Date)
  | anniversary(Date)
  | note(Text)

// A card lists its fields in this order.
pub type Kind =
  | display_name
  | name
  | nickname
  | organization
  | job_title
  | phone
  | email
  | address
  | url
  | birthday
  | anniversary
  | note

pub data Name {
  prefix: Text = "",
  given: Text = "",
  middle: Text = "",
  family: Text = "",
  suffix: Text = "",
}

// The units go from the largest to the smallest.
pub data Organization { name: Text, units: List<Text> = [] }

pub data Address {
  po_box: Text = "",
  apartment: Text = "",
  street: Text = "",
  city: Text = "",
  region: Text = "",
  postal_code: Text = "",
  country: Text = "",
}

// The parts in the order that both a card and an envelope have them.
internal fn Address.parts(self) -> List<Text> {
  [@po_box, @apartment, @street, @city, @region, @postal_code, @country]
}

// A day of the calendar, whose year may be unknown.
pub data Date { year: Int? = none, month: Int, day: Int } where is_real_day(year, month, day)

// Returns none if there's no such day, or the year is outside 0 to 9999.
pub fn Date.checked(year: Int?, month: Int, day: Int) -> Date? {
  if is_real_day(year, month, day) { Date { year, month, day } } else { none }
}

fn is_real_day(year: Int?, month: Int, day: Int) -> Bool {
  any_leap_year = 2000
  time.Date.of(year else any_leap_year, month, day) is not none
}

// Starts a contact, whose first detail is the name to show for it.
pub fn Contact.new(take display_name: Text) -> Contact {
  Contact { details: [Detail { value: :display_name(display_name) }] }
}

pub fn Contact.add(edit self, take value: Value) { @details.push(Detail { value }) }

pub fn Value.kind(self) -> Kind {
  match self {
    :display_name(_) => :display_name
    :name(_) => :name
    :nickname(_) => :nickname
    :organization(_) => :organization
    :job_title(_) => :job_title
    :phone(_) => :phone
    :email(_) => :email
    :address(_) => :address
    :url(_) => :url
    :birthday(_) => :birthday
    :anniversary(_) => :anniversary
    :note(_) => :note
  }
}
