# cardwriter

Address books disagree about which parts of a contact they understand. This Stet package writes a contact as a vCard (2.1, 3.0 or 4.0) for the particular program that will receive it. It finds the nearest representation for each detail, and tells you whatever that recipient will lose. It uses no files, network or clock.

## Writing a card
Add the package to your project with `stet add PATH_TO_THIS_FOLDER contacts/cardwriter`. Then build a `Contact`, describe the recipient in a `Profile`, and call `write`. This program is also in demo/main.stet.

```stet
import contacts/cardwriter { Contact, Date, Field, Name, Profile }

fn main() {
  var ada = Contact.new("Ada Lovelace")
  ada.add(:name(Name { given: "Ada", family: "Lovelace" }))
  ada.add(:name(Name { given: "Ada", family: "Byron" }), label: "Birth name")
  ada.add(:phone("+44 20 7946 0001"), label: "Office")
  ada.add(:phone("+44 7700 900002"), label: "iPhone", preference: 1)
  ada.add(:birthday(Date { year: 1815, month: 12, day: 10 }))

  var phone = Profile { version: :v3, moves_to_note: true }
  phone.fields[:name] = Field {}
  phone.fields[:phone] = Field { max_values: 1, labels: [:home, :work, :cell] }
  phone.fields[:note] = Field { max_values: 1 }

  card = cardwriter.write(ada, phone)
  Console.print(card.text)
  for loss in card.losses { Console.print("{loss}") }
}
```

It prints the card, and then the losses:

```text
BEGIN:VCARD
VERSION:3.0
FN:Ada Lovelace
N:Lovelace;Ada;;;
TEL;TYPE=cell:+44 7700 900002
NOTE:Name (Birth name): Ada Byron\nPhone (Office): +44 20 7946 0001\nPhone 
 (iPhone): +44 7700 900002\nBirthday: 10 December 1815
END:VCARD

Name (Birth name): Ada Byron - the recipient has no room for another (kept in the note)
Phone (Office): +44 20 7946 0001 - the recipient has no room for another (kept in the note)
Phone (iPhone): +44 7700 900002 - its label became cell (kept in the note)
Birthday: 10 December 1815 - the recipient has no such field (kept in the note)
```

Save `card.text` as a .vcf file. For several contacts, join their texts.

### The contact
`contact.add(value, label, preference)` adds a detail, and any kind may be repeated. The label and the preference are optional. The label is any text. The preference goes from 1, the most preferred, to 100. Any other number panics, so for outside input use `Preference.of(number)`, which returns none.

| Value | What it holds |
|-|-|
| `:display_name`, `:nickname`, `:job_title`, `:phone`, `:email`, `:url`, `:note` | Text |
| `:name` | `Name { prefix, given, middle, family, suffix }` |
| `:organization` | `Organization { name, units }` |
| `:address` | `Address { po_box, apartment, street, city, region, postal_code, country }` |
| `:birthday`, `:anniversary` | `Date { year, month, day }`, whose year is optional. An impossible one panics, so for outside input use `Date.checked(year, month, day)`, which returns none |

### The recipient
`Profile.standard(:v3)` and `Profile.standard(:v4)` describe programs that follow the RFCs, and `Profile.standard(:v2_1)` is the one for 3.0 without nicknames. Edit one of those, or start from nothing as the example does.

| In a `Profile` | Meaning | Default |
|-|-|-|
| `version` | `:v2_1`, `:v3` or `:v4` | |
| `fields` | A `Field` for each kind that it supports | Just one display name |
| `moves_to_note` | Lost details may go in [the note](#the-note) | false |
| `takes_dates_without_year` | It reads a date that has only a month and a day | false |
| `broader_labels` | What [your own labels](#your-own-labels) fall under | No entries |

| In a `Field` | Meaning | Default |
|-|-|-|
| `max_values` | How many values it takes, from 1 up | Any number |
| `labels` | Which it knows of the standard labels: `:home`, `:work`, `:voice`, `:cell`, `:fax`, `:pager`, `:text`, `:video`, `:textphone`, `:car`, `:iphone`, `:main`, `:postal`, `:parcel` and `:other` | None |
| `takes_custom_labels` | It reads any label from an `X-ABLabel` line | false |
| `takes_preference` | It reads `PREF` in 2.1 or 4.0, or `TYPE=pref` in 3.0 | false |
| `takes_parts` | It reads each part of a name, an organization or an address | true |

### The losses
Each `Loss` has the `detail`, its `position` in `contact.details`, what was `lost`, and whether that `is_in_note`. One detail can have several. Printing a loss shows the contact's data, so for a log use `loss.lost.explanation()`.

| `lost` | What happened |
|-|-|
| `:value(reason)` | The detail got no field. The reason is `:unsupported`, `:outranked`, `:needs_year` or `:blank` |
| `:label(labels)` | Its label was replaced by these, or dropped if there are none |
| `:preference` | Its preference isn't marked |
| `:parts` | Its parts were joined into one text |
| `:url_spelling` | A backslash or a line break in a URL was percent-encoded |
| `:control_characters` | Characters that a vCard can't hold were removed |

## What goes in the card
### Ranking
A value is left out if it's blank, if the recipient doesn't support its kind, or if it lacks a year that the recipient needs. The others compete for the places of their kind. There are `max_values` places, except that a card never has more than one structured name, birthday or anniversary.

The stronger preference wins, and any preference, even 100, is stronger than none. In a tie a [fax](#faxes) gives way, and otherwise the earlier value wins. The card lists its values by kind, and then from the highest rank down, apart from faxes.

### The name
With no display name, or only blank ones, `FN` holds the most preferred structured name that isn't blank, or else the most preferred such organization, whether or not the recipient takes that kind. Its parts are joined, and it has no label or preference mark. That changes no other field and no loss. With neither, `FN` is empty.

### The note
If the profile has `moves_to_note` and a field for notes, a detail goes in the note when it loses its label, or when its value is left out and isn't blank. The note then has its label and its value, and the loss is still reported. Nothing else adds a note or makes one longer.

### Joined parts
The parts of a name, an organization or an address are joined into one text for a recipient that takes no parts, in the note and in a printed loss. Blank parts are skipped. In a field, the text goes in the given name, the organization's name or the street.

In a joined address, "PO Box " goes before a box whose first character that isn't blank is a digit from 0 to 9, as in "PO Box 12, Mill Lane, York". That adds no loss. Any other box, such as "Postfach 12" or "#12", stays as typed.

### Text
A value, a part or a label is blank if it has only whitespace, ASCII control characters and these *invisible* ones: U+200B to U+200F, U+202A to U+202E, U+2060, U+2066 to U+2069, and U+FEFF. Any other character counts as visible, even a soft hyphen. The invisible ones aren't removed from text that is written.

CR LF, LF, CR, U+000B, U+000C, U+0085, U+2028 and U+2029 are each one line break, in every value and label. Each is read back as LF, which is no loss, or in a URL as `%0A`. Every other ASCII control character but a tab is removed.

In 3.0 and 4.0, a line longer than 75 bytes is folded.

## Labels
A typed label is written in the first of these ways that applies:
1. If each of its words names a standard label that the field knows, it becomes just those labels and nothing is lost. So "Work fax" becomes `work` and `fax`. The one exception is for [shared lines](#shared-lines).
2. If it has an entry in `broader_labels`, it means what the entry says.
3. Otherwise its meanings are guessed from its words, which have to be numbers or built-in English words such as "office" and "SMS". One unknown word, as in "Not work", leaves it with no meaning.

In the last two cases, each meaning becomes the nearest label that the field knows: itself, or else a broader one. `iphone` and `car` fall under `cell`, and that falls under `voice`. A label that's left with none becomes `other` if the field knows that, and is otherwise dropped. A field that takes custom labels gets the typed one as well, and loses nothing. For any other field, the change is reported.

Case doesn't matter. Words are separated by whitespace, the invisible characters, an en dash, an em dash and any of `/ , - _ ( ) : . #`. So "Fax:" and "Fax #2" are understood, but "Fax no." isn't, since "no" is an unknown word.

### Your own labels
An entry such as `broader_labels["Büro"] = [:work]` teaches the package a label. It can also correct a wrong guess: without one, "Car company" gets `car` and `work`, as "Company car" does.

An entry matches only a whole label, with its punctuation, so one for "Desk" doesn't apply to "Desk 2". It ignores case, whitespace at either end, and whether an accent was typed as a character of its own. If two entries match, the later wins.

### Faxes
Only a phone's label says whether it's a fax:
- If the label has an entry, it's a fax just if that entry has `:fax` and doesn't have `:voice`.
- Otherwise it's a fax just if one word is "fax", none is "voice", every word is a built-in one or a number, and there's no slash. So "Work fax" and "Phone, fax" are faxes, but "Phone/fax" isn't.

Any other number counts as one that can be called, even a pager or one with no label. "Telefax" isn't built in, so it needs an entry, as in `broader_labels["Telefax"] = [:fax]`.

In every version, faxes are written after the numbers that can be called, whether or not the recipient knows the label `fax`. That goes even for a fax that you prefer more, though it keeps its place and any preference mark.

### Shared lines
The *silent* labels are `fax`, `pager`, `text` and `textphone`, and the *calling* ones are `voice`, `cell`, `car` and `iphone`. A label is *shared* if its entry has `voice` and a silent label. With no entry, it's shared if its words would get `voice` and a silent label from a recipient that knew just those five. So "Phone/fax", "Mobile/fax" and "Voice fax" are shared, but "Fax phone" and "Mobile fax" aren't.

A shared label that gets no calling label gets no silent one either, since nobody would ring the number. So "Phone/fax" is `voice` and `fax` for a recipient that knows both, and neither for one that knows only `fax`.

"Work/fax" isn't shared, and gets the labels of "Work fax", unless it has an entry such as `broader_labels["Work/fax"] = [:work, :voice, :fax]`. An entry that makes a label shared applies even if the field knows all of its words, whenever those name a silent label and no calling one.

## vCard 2.1
Old phones and car kits often read only 2.1. Ranking, labels, the note and the losses work as in 3.0.

```stet
import contacts/cardwriter { Contact, Profile }

fn main() {
  var jose = Contact.new("José")
  jose.add(:phone("555 0101"), label: "Work fax", preference: 1)
  jose.add(:note("Gate code: 1234\nRing twice"))
  Console.print(cardwriter.write(jose, Profile.standard(:v2_1)).text)
}
```

```text
BEGIN:VCARD
VERSION:2.1
N;CHARSET=UTF-8;ENCODING=QUOTED-PRINTABLE:;Jos=C3=A9;;;
FN;CHARSET=UTF-8;ENCODING=QUOTED-PRINTABLE:Jos=C3=A9
TEL;WORK;FAX;PREF:555 0101
NOTE;CHARSET=UTF-8;ENCODING=QUOTED-PRINTABLE:Gate=20code=3A=201234=0D=0ARi=
ng=20twice
END:VCARD
```

These recipients list people by `N`. So if no structured name is written, `N` has the text of the first `FN` as its given name.

The card is all ASCII. A value is encoded as quoted-printable just if it has a character outside space to `~`, ends in `=`, or makes its line longer than 75 bytes. An encoded value goes on after a line that ends with `=`, and nothing is folded with a leading space.

Within a part of `N`, `ORG` or `ADR`, a semicolon becomes `\;` and a backslash becomes `\\`. Nothing else is escaped. A reader that knows only `\;` may misread a backslash in such a part.

## Limits that may surprise you
- Duplicates aren't merged, so each takes a place of its own. With room for two, "111", "111" and "222" give "111" twice.
- Numbers, e-mail addresses and URLs aren't validated or trimmed, so a pasted line break stays in a number.
- A birthday labeled "Daughter", or a "Birth name", can take the card's only place for its kind.
- A nickname doesn't stand in for a display name.
- Turkish capitals can miss an entry in `broader_labels`. "FABRİKA" doesn't match "Fabrika".
- Every call takes longer as `broader_labels` grows, even if no entry applies.

## What's proved, and what's only tested
These are proved of the text and the losses that `write` returns, for every contact and profile. "Read" means by the package's own vCard reader, in src/reading.stet.
- **Values.** Each value is read back from a field of its kind, or is reported as left out. Each loss names the right detail.
- **Changes to a value.** If a value that has a field was joined, lost control characters or was percent-encoded, that's reported. Its parts are joined only for a recipient that doesn't take them. A joined text has every part that isn't blank, with "PO Box " before a box's number. Each line break is read back as [Text](#text) says.
- **Ranking.** Values are left out exactly as [Ranking](#ranking) says, each for a true reason. Each kind fills the room that it has, and never takes more. Which numbers count as faxes follows [Faxes](#faxes).
- **The name.** With no display name, `FN` holds the text that [The name](#the-name) says. If the contact has a display name, a structured name or an organization that isn't blank, then neither is `FN`, nor `N` in 2.1.
- **The note.** Exactly the losses that [belong in the note](#the-note) are marked `is_in_note`, and their details can be read in one note. If there are none, no note is added or made longer.
- **Labels.** A written value's label is kept, or a loss lists what replaced it. A standard label that its words don't name is `other`, or is the same as or broader than *one* of its meanings. A shared label never gets a silent label without a calling one.
- **No extra fields.** No text in a contact can add a field, end the card early, or put a raw line break or an ASCII control character other than a tab in a line. The card has only the kinds, labels and preference marks that the recipient takes, apart from an `FN` or `N` that the format requires.
- **Long lines.** Breaking a line never splits a character or changes what's read back. No line is longer than 75 bytes, except one in 2.1 that holds just a field's name and parameters.
- **2.1.** The card is all ASCII, has no folds, and has no colon in a line that continues a value. It's read back with the same values, labels and preference marks as the 3.0 card for the same recipient, apart from a required `N`, and has the same losses.

It isn't proved that a field's labels are true of the typed label as a whole, since a guess can be wrong.

These are only tested:
- Labels are split and matched as described, and each built-in word stands for the right label. The proofs about labels, faxes and shared lines take all that on trust.
- Separators other than a slash, around a label's words, change neither its standard labels nor its rank.
- A guess avoids mistakes such as `work` for "Not work", `home` for "Private office" or `voice` for "Landline fax".
- A label is kept whenever the rules allow, and otherwise gets the *nearest* broader one. A shared label gets a calling one whenever the recipient knows `voice`, and no other label loses a silent one that the recipient knows.
- Parts are always joined for a recipient that doesn't take them, and two equal values each get a field.
- The right values are marked as preferred, and a lost preference is reported.
- Control characters are reported in a value that was left out and moved to the note. No loss is listed twice, or without need.
- The fields and the losses are in order, and faxes come last.
- In 2.1, the right values and characters are encoded, a line break is CR LF, a label is in capitals, and each line is as full as it can be.
- `Profile.standard`, `Contact.new` and `add` work as described.
- The note and the losses are worded and laid out as intended.

The tests read generated cards back with a second, strict reader, and compare them with a slow model. Another model spells the 3.0 card again as 2.1, which has to give the very same text. Both readers were written for this package. No card has been tried in a real address book, phone or car kit.

The proofs are about calls that return, so they don't say that `write` ends or never panics. Each call checks that its texts are still UTF-8 after escaping, and checks again that no line holds a raw line break. A `Date` is checked when it's made.

## Working on the package
NOTES.md has the rules that must always hold, and the finer rules that this page leaves out. The claims on `write` are in cardwriter.stet and proved.stet, and most of their terms are in src/rules.stet, src/expected.stet and src/labels/terms.stet.

src/planning.stet decides what a card holds, and src/syntax.stet spells it. The rules for labels are in src/labels/, and those for text are in src/text/. A test of one module goes beside it, and a test of `write` goes in tests/, in the file that's named for its rule.
