# cardwriter

A Stet package that writes a contact as a vCard (3.0 or 4.0) for a described recipient. It finds the nearest representation for each detail, and lists whatever that recipient will lose. It uses no files, network or clock.

Add it to your project with `stet add PATH_TO_THIS_FOLDER contacts/cardwriter`. This example is also in demo/main.stet.

```stet
import contacts/cardwriter { Contact, Date, Field, Name, Profile }

fn main() {
  var ada = Contact.new("Ada Lovelace")
  ada.add(:name(Name { given: "Ada", family: "Lovelace" }))
  ada.add(:name(Name { given: "Ada", family: "Byron" }), label: "Birth name")
  ada.add(:phone("+44 20 7946 0001"), label: "Office")
  ada.add(:phone("+44 7700 900002"), label: "iPhone", preference: 1)
  ada.add(:birthday(Date { year: 1815, month: 12, day: 10 }))

  var phone = Profile { version: :v3, moves_to_note: true }
  phone.fields[:name] = Field {}
  phone.fields[:phone] = Field { max_values: 1, labels: [:home, :work, :cell] }
  phone.fields[:note] = Field { max_values: 1 }

  card = cardwriter.write(ada, phone)
  Console.print(card.text)
  for loss in card.losses { Console.print("{loss}") }
}
```

```text
BEGIN:VCARD
VERSION:3.0
FN:Ada Lovelace
N:Lovelace;Ada;;;
TEL;TYPE=cell:+44 7700 900002
NOTE:Name (Birth name): Ada Byron\nPhone (Office): +44 20 7946 0001\nPhone 
 (iPhone): +44 7700 900002\nBirthday: 10 December 1815
END:VCARD

Name (Birth name): Ada Byron - the recipient has no room for another (kept in the note)
Phone (Office): +44 20 7946 0001 - the recipient has no room for another (kept in the note)
Phone (iPhone): +44 7700 900002 - its label became cell (kept in the note)
Birthday: 10 December 1815 - the recipient has no such field (kept in the note)
```

Save `card.text` as a .vcf file. For several contacts, join their texts.

## The contact
`contact.add(value, label, preference)` adds a detail, and any kind may be repeated. The label is any text. The preference goes from 1, the most preferred, to 100. Both are optional.

| Value | What it holds |
|-|-|
| `:display_name`, `:nickname`, `:job_title`, `:phone`, `:email`, `:url`, `:note` | Text |
| `:name` | `Name { prefix, given, middle, family, suffix }` |
| `:organization` | `Organization { name, units }` |
| `:address` | `Address { po_box, apartment, street, city, region, postal_code, country }` |
| `:birthday`, `:anniversary` | `Date { year, month, day }`, whose year is optional. An impossible one panics, so for outside input use `Date.checked(year, month, day)`, which returns none |

## The recipient
`Profile.standard(:v3)` and `Profile.standard(:v4)` describe programs that follow the RFCs. Edit one of those, or start from nothing as the example does.

| In a `Profile` | Meaning | Default |
|-|-|-|
| `version` | `:v3` or `:v4` | |
| `fields` | A `Field` for each kind that it supports | Just one display name |
| `moves_to_note` | Lost values and labels may go in the note, if `fields` has `:note` | false |
| `takes_dates_without_year` | It reads a date that has only a month and a day | false |
| `broader_labels` | What your own labels fall under, as in `broader_labels["Büro"] = [:work]` | Common English ones are built in |

| In a `Field` | Meaning | Default |
|-|-|-|
| `max_values` | How many values it takes | Any number |
| `labels` | Which it knows of `:home`, `:work`, `:voice`, `:cell`, `:fax`, `:pager`, `:text`, `:video`, `:textphone`, `:car`, `:iphone`, `:main`, `:postal`, `:parcel` and `:other` | None |
| `takes_custom_labels` | It reads any label from an `X-ABLabel` line | false |
| `takes_preference` | It reads `PREF` in 4.0, or `TYPE=pref` in 3.0 | false |
| `takes_parts` | It reads each part of a name, an organization or an address | true |

## The losses
Each `Loss` has the `detail`, its `position` in `contact.details`, what was `lost`, and whether that `is_in_note`. One detail can have several. Printing a loss shows the contact's data, so for a log use `loss.lost.explanation()`.

| `lost` | What happened |
|-|-|
| `:value(reason)` | The detail got no field. The reason is `:unsupported`, `:outranked`, `:needs_year` or `:blank` |
| `:label(labels)` | Its label was replaced by these, or dropped if there are none |
| `:preference` | Only the order of the values shows how much it's preferred |
| `:parts` | Its parts were joined into one text |
| `:url_spelling` | A backslash or a line break in a URL was percent-encoded |
| `:control_characters` | Characters that a vCard can't hold were removed |

## What's proved, and what isn't
These are proved of the fields that are chosen for a card, and of its losses:
- Every value gets a field, or is reported as left out or as joined into one text. Each loss names the right detail.
- A value that could be written is left out only if a more preferred one of its kind survives. Telling a value's kind, and whether it could be written, is only tested.
- Only supported kinds get a field, and no loss is marked as kept in the note unless the profile allows that.

These are proved of single steps:
- Given a limit, the ranking fills every place that it can, with the most preferred values. Working out that limit is only tested.
- Unfolding the folded lines gives back exactly the original ones. They're still UTF-8, so no fold is inside a character.
- Reading an escaped text gives it back whole, whatever follows it on its line.
- The standard labels that are chosen are all supported, and each is `other`, one that the typed label stands for, or a broader one. Working out what a typed label stands for is only tested.

That no line holds a raw line break, which could start a field of its own, is checked on every call.

The rest is only tested. That includes spelling the chosen fields as lines, the limit of 75 bytes, the note's contents, and the reports of lost labels, preferences and characters. The tests read generated cards back with a separate strict reader, and compare them with a slow model. No card has been tried in a real address book.
