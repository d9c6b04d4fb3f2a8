# cardwriter

A Stet package that writes a contact as a vCard (2.1, 3.0 or 4.0) for a described recipient. It finds the nearest representation for each detail, and lists whatever that recipient will lose. It uses no files, network or clock.

Add it to your project with `stet add PATH_TO_THIS_FOLDER contacts/cardwriter`. This example is also in demo/main.stet.

```stet
import contacts/cardwriter { Contact, Date, Field, Name, Profile }

fn main() {
  var ada = Contact.new("Ada Lovelace")
  ada.add(:name(Name { given: "Ada", family: "Lovelace" }))
  ada.add(:name(Name { given: "Ada", family: "Byron" }), label: "Birth name")
  ada.add(:phone("+44 20 7946 0001"), label: "Office")
  ada.add(:phone("+44 7700 900002"), label: "iPhone", preference: 1)
  ada.add(:birthday(Date { year: 1815, month: 12, day: 10 }))

  var phone = Profile { version: :v3, moves_to_note: true }
  phone.fields[:name] = Field {}
  phone.fields[:phone] = Field { max_values: 1, labels: [:home, :work, :cell] }
  phone.fields[:note] = Field { max_values: 1 }

  card = cardwriter.write(ada, phone)
  Console.print(card.text)
  for loss in card.losses { Console.print("{loss}") }
}
```

```text
BEGIN:VCARD
VERSION:3.0
FN:Ada Lovelace
N:Lovelace;Ada;;;
TEL;TYPE=cell:+44 7700 900002
NOTE:Name (Birth name): Ada Byron\nPhone (Office): +44 20 7946 0001\nPhone 
 (iPhone): +44 7700 900002\nBirthday: 10 December 1815
END:VCARD

Name (Birth name): Ada Byron - the recipient has no room for another (kept in the note)
Phone (Office): +44 20 7946 0001 - the recipient has no room for another (kept in the note)
Phone (iPhone): +44 7700 900002 - its label became cell (kept in the note)
Birthday: 10 December 1815 - the recipient has no such field (kept in the note)
```

Save `card.text` as a .vcf file. For several contacts, join their texts.

## The contact
`contact.add(value, label, preference)` adds a detail, and any kind may be repeated. The label is any text. The preference goes from 1, the most preferred, to 100. Any other number panics, so for outside input use `Preference.of(number)`, which returns none. Both are optional.

| Value | What it holds |
|-|-|
| `:display_name`, `:nickname`, `:job_title`, `:phone`, `:email`, `:url`, `:note` | Text |
| `:name` | `Name { prefix, given, middle, family, suffix }` |
| `:organization` | `Organization { name, units }` |
| `:address` | `Address { po_box, apartment, street, city, region, postal_code, country }` |
| `:birthday`, `:anniversary` | `Date { year, month, day }`, whose year is optional. An impossible one panics, so for outside input use `Date.checked(year, month, day)`, which returns none |

A value, a part or a label is blank if it has only whitespace, ASCII control characters and these invisible ones: U+200B to U+200F, U+202A to U+202E, U+2060, U+2066 to U+2069, and U+FEFF. That list is the limit, so any other character counts as visible, even a soft hyphen. The invisible ones aren't removed from text that is written.

Wherever an address is joined into one text, "PO Box " goes before a box whose first character that isn't blank is a digit from 0 to 9, as in "PO Box 12, Mill Lane, York". That's done for a recipient that takes no parts, in the note and in a printed loss, and it adds no loss. It has a limit: any other box, such as "Postfach 12" or "#12", stays as typed.

With no display name, or only blank ones, `FN` holds the most preferred structured name that isn't blank, or else the most preferred such organization, whether or not the recipient takes that kind. Its parts are joined as in the note, and it has no label or preference mark. That changes no other field and no loss. With neither, `FN` is empty.

## The recipient
`Profile.standard(:v3)` and `Profile.standard(:v4)` describe programs that follow the RFCs, and `Profile.standard(:v2_1)` is the one for 3.0 without nicknames. Edit one of those, or start from nothing as the example does.

| In a `Profile` | Meaning | Default |
|-|-|-|
| `version` | `:v2_1`, `:v3` or `:v4` | |
| `fields` | A `Field` for each kind that it supports | Just one display name |
| `moves_to_note` | Lost values and labels may go in the note, if `fields` has `:note` | false |
| `takes_dates_without_year` | It reads a date that has only a month and a day | false |
| `broader_labels` | What your own labels fall under, as in `broader_labels["Büro"] = [:work]` | Common English ones are built in |

| In a `Field` | Meaning | Default |
|-|-|-|
| `max_values` | How many values it takes, from 1 up. A card never has more than one structured name, birthday or anniversary | Any number |
| `labels` | Which it knows of `:home`, `:work`, `:voice`, `:cell`, `:fax`, `:pager`, `:text`, `:video`, `:textphone`, `:car`, `:iphone`, `:main`, `:postal`, `:parcel` and `:other` | None |
| `takes_custom_labels` | It reads any label from an `X-ABLabel` line | false |
| `takes_preference` | It reads `PREF` in 2.1 or 4.0, or `TYPE=pref` in 3.0 | false |
| `takes_parts` | It reads each part of a name, an organization or an address | true |

A label's words are separated by whitespace, the invisible characters listed above, an en dash, an em dash and any of `/ , - _ ( ) : . #`. So "Fax:" and "Fax #2" are understood, but "Fax no." isn't, since "no" is an unknown word. An entry in `broader_labels` matches only a whole label, with its punctuation.

A label that the recipient doesn't know is guessed word by word. That can misread one: "Car company" gets `car` and `work`, as "Company car" does. An entry for the whole label in `broader_labels` overrides the guess. If the recipient knows all of a label's words, they're used and the entry isn't, except for some shared lines, as below.

## Faxes
In every version, faxes are written after the numbers that can be called, whether or not the recipient knows the label `fax`. When room is short, a fax gives way to such a number and is reported as `:outranked`. The exception is a fax that you prefer more than that number, since the most preferred values always survive. It keeps its place and any preference mark, and is still written after them.

Only a phone's label says whether it's a fax:
- If `broader_labels` lists the whole label, it's a fax just if that entry has `:fax` and doesn't have `:voice`.
- Otherwise it's a fax just if one word is "fax", none is "voice", every word is a built-in one or a number, and there's no slash. So "Work fax" is one, but "Phone/fax" is a shared line.

Any other number counts as one that can be called, even a pager or one with no label. That has a limit: a word such as "Telefax" isn't built in, so it needs an entry, as in `broader_labels["Telefax"] = [:fax]`.

## Shared lines
The *silent* labels are `fax`, `pager`, `text` and `textphone`, and the *calling* ones are `voice`, `cell`, `car` and `iphone`. A label is *shared* if its entry in `broader_labels` has `voice` and a silent label. With no entry, it's shared if its words would get `voice` and a silent label from a recipient that knew just those five. So "Phone/fax", "Mobile/fax" and "Voice fax" are shared, but "Fax phone" and "Mobile fax" aren't.

A shared label that gets no calling label gets no silent one either, since nobody would ring the number. So "Phone/fax" is `voice` and `fax` for a recipient that knows both, and neither for one that knows only `fax`.

That has a limit: "Work/fax" is written like "Work fax", and "Phone, fax" counts as a fax, unless they have an entry, as in `broader_labels["Work/fax"] = [:work, :voice, :fax]`. An entry that makes a label shared applies even if the recipient knows all of its words, whenever those name a silent label and no calling one. That counts as replacing the label.

## vCard 2.1
Old phones and car kits often read only 2.1. Ranking, labels, the note and the losses work as in 3.0.

```stet
var jose = Contact.new("José")
jose.add(:phone("555 0101"), label: "Work fax", preference: 1)
jose.add(:note("Gate code: 1234\nRing twice"))
card = cardwriter.write(jose, Profile.standard(:v2_1))
```

```text
BEGIN:VCARD
VERSION:2.1
N;CHARSET=UTF-8;ENCODING=QUOTED-PRINTABLE:;Jos=C3=A9;;;
FN;CHARSET=UTF-8;ENCODING=QUOTED-PRINTABLE:Jos=C3=A9
TEL;WORK;FAX;PREF:555 0101
NOTE;CHARSET=UTF-8;ENCODING=QUOTED-PRINTABLE:Gate=20code=3A=201234=0D=0ARi=
ng=20twice
END:VCARD
```

These recipients list people by `N`. So if no structured name is written, `N` has the text of the first `FN` as its given name.

The card is all ASCII. A value is encoded as quoted-printable if it has a character outside space to `~`, ends in `=`, or makes its line longer than 75 bytes. An encoded value goes on after a line that ends with `=`, and nothing is folded with a leading space.

Within a part of `N`, `ORG` or `ADR`, a semicolon becomes `\;` and a backslash becomes `\\`. Nothing else is escaped. That has a limit: a reader that knows only `\;` may misread a backslash in such a part.

## The losses
Each `Loss` has the `detail`, its `position` in `contact.details`, what was `lost`, and whether that `is_in_note`. One detail can have several. Printing a loss shows the contact's data, so for a log use `loss.lost.explanation()`.

| `lost` | What happened |
|-|-|
| `:value(reason)` | The detail got no field. The reason is `:unsupported`, `:outranked`, `:needs_year` or `:blank` |
| `:label(labels)` | Its label was replaced by these, or dropped if there are none |
| `:preference` | Its preference isn't marked. Only the order of the values shows it, and faxes come last regardless |
| `:parts` | Its parts were joined into one text |
| `:url_spelling` | A backslash or a line break in a URL was percent-encoded |
| `:control_characters` | Characters that a vCard can't hold were removed |

## What's proved, and what isn't
These are proved of the text and the losses that `write` returns, for every contact and profile. "Read" means by the package's own vCard reader, in src/reading.stet.
- **Values.** Each value is read back from a field of its kind, or is reported as left out. If a value that has a field lost control characters, or is a URL that was percent-encoded, that's reported. Parts are joined only for a recipient that doesn't take them. That's reported too, and the joined text has every part that isn't blank.
- **Line breaks.** Two lines of a value never run together. CR LF, LF, CR, U+000B, U+000C, U+0085, U+2028 and U+2029 are each read back as one LF, or in a URL as `%0A`.
- **PO boxes.** In a joined address or the note, a box that starts with a digit has "PO Box " before it.
- **Room.** Each kind gets as many of its values as the recipient has room for, and never more than `max_values`. There's room for at most one structured name, birthday and anniversary.
- **Ranking.** A value is left out exactly if it's blank, is unsupported, lacks a year that's needed, or has lost its place to ones that rank higher. The stronger preference ranks higher. In a tie a fax gives way, and otherwise the earlier value wins. The reported reason is true, and each loss names the right detail.
- **Faxes.** A fax pushes out a number that can be called only if you prefer the fax more. Any preference, even 100, is stronger than none. Which numbers are faxes follows the rule under "Faxes" above.
- **The name.** If the contact has a display name, a structured name or an organization that isn't blank, the card has an `FN`, and in 2.1 an `N`, and neither is blank. With no display name, `FN` is the stand-in described above, or is empty if there's none.
- **Labels.** A written value's label is kept, as a custom label or as just the standard labels that its words name, or else a loss lists what replaced it. Each standard label that replaces it, or stands beside a custom one, is `other`, or is the same as or broader than *one* of its meanings. Those come from its entry in `broader_labels`, or else from its words. An entry doesn't stop a label from being kept as the standard labels that its words name, unless that would break the next rule.
- **Shared lines.** A shared label never gets a silent label without a calling one, whether its entry or its words make it shared.
- **The note.** A loss is marked `is_in_note` exactly if the profile allows that and has a note, and what was lost is a label or a value that isn't blank. One note then has each such detail's label and every part of its value, apart from blank ones and control characters. If no loss is marked, no note is added or made longer.
- **No extra fields.** No text in a contact can add a field or end the card early. No line has an ASCII control character other than a tab. Nor does one have U+0085, U+2028 or U+2029, which some readers take for line breaks. The card has only the kinds, labels and preference marks that the recipient takes, apart from an `FN` or `N` that the format requires. Such an `N` is empty, or in 2.1 has an `FN`'s text.
- **Folding.** In 3.0 and 4.0, no line is longer than 75 bytes, no fold splits a character, and unfolding gives back exactly the original lines. A character is a code point, so a fold may fall between a letter and its combining accent.
- **The lines of 2.1.** The card is all ASCII and has no folds. A value is never broken inside a character, and a line that continues one has no colon. A line is longer than 75 bytes only if it holds just a field's name and parameters.
- **2.1 and 3.0.** For the same recipient, the two cards have the same losses, and are read back as the same values, labels and preference marks. They differ only in the names of fields, the spelling of dates and the `N` described above.

Beyond that, it isn't proved that a field's labels are true of the typed label as a whole, and a guess can be wrong, as for "Car company".

These are only tested:
- How a typed label is split at spaces, slashes and other separators, how its case is ignored, which words are built in, and what each stands for. The proofs about labels, faxes and shared lines take all that on trust.
- That separators other than a slash, around a label's words, change neither its standard labels nor its rank.
- That "Not work" isn't `work`, "Private office" isn't `home` and "Landline fax" isn't `voice`, and the same for similar labels.
- That a shared label gets a calling one whenever the recipient knows `voice`, and that no other label loses a silent one that the recipient knows.
- That, apart from shared lines, a label is kept whenever the recipient can take it, and that otherwise the field gets the nearest broader one, and not a still broader one, `other` or none.
- That `Profile.standard` is as described above, and that `Contact.new` and `add` store what they're given.
- That parts are always joined for a recipient that doesn't take them.
- Which values are marked as preferred, and the report of a lost preference.
- The report of control characters in a value that was left out and moved to the note.
- That no loss is listed twice, and that nothing is reported of a written value without need.
- The order of the fields and of the losses, including that faxes are written last.
- That two equal values each get a field of their own.
- That a contact with no fax gets the same card and losses as if faxes didn't give way. Only which of its values survive is proved.
- In 2.1, just which values and characters are encoded, that a line break is CR LF and a label is in capitals, and that each line is as full as it can be.
- The note's titles, layout and names of months, and the wording of the losses.

The tests read generated cards back with a second, strict reader, and compare them with a slow model. Another model spells the 3.0 card again as 2.1, which has to give the very same text. Both readers were written for this package, from the RFCs and the rules for 2.1 in NOTES.md. No card has been tried in a real address book, phone or car kit.

The proofs are about calls that return, so they don't say that `write` ends or never panics. Each call checks that its texts are still UTF-8 after escaping, and checks again that no line holds a raw line break. A `Date` is checked when it's made.

The claims on `write` are in cardwriter.stet and proved.stet, and most of their terms are in src/rules.stet and src/expected.stet.
