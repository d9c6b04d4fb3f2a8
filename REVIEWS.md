# Reviews

## 2027-01-08, of bf12482
One bug was found. The program wasn't changed.

### What was tried
All of it went through a separate project that imports the package.
- 40,000 random contacts and profiles in the three versions, with many ties, faxes, blank values, every line break, escapes and a card inside a value. A new reader and a new model agreed with every field and loss. Their labels came from a list of 14.
- About 40 more labels by hand, some with custom labels or `broader_labels`; the edges of dates; and the two examples in README.md.
- 100,000 and then 400,000 tied phones, notes, names, units, words in a label, combining marks and `broader_labels` entries, and a 14 MB note. Time grew in step with size, and no call took over 1.3 s. Nothing panicked.

No real address book, phone or outside vCard reader was available.

### Bug: a shared "Phone/fax" line is labeled as just a fax
**Input.** The display name "Ada" and the phone "111" labeled "Phone/fax", for `Profile.standard` in any version. Those profiles know both `voice` and `fax`.

**Right answer.** A field that still says that the number takes calls: `TEL;TYPE=voice,fax:111`, as "Landline/fax" gets, or at least a plain `TEL:111`. README.md calls "Phone/fax" a shared line that can be called, and SPEC.md and rule 6 in NOTES.md let a label be replaced only by a broader one. `fax` alone is narrower, since a number is `voice` by default only if it has no type.

**What it did.** It wrote `TEL;TYPE=fax:111` (`TEL;FAX:111` in 2.1), the very line that a number labeled "Fax" gets, and reported `:label([:fax])`.
- Add "222" labeled "Mobile", for a 2.1 car kit with room for one phone and the labels `voice`, `fax` and `cell`. The shared line keeps the place as a number that can be called, and the card's only number is then `TEL;FAX:111`.
- If the field takes custom labels, it gets `item1.TEL;TYPE=fax:111` beside the custom label, and no loss is reported.
- "Telephone/Fax", "Fax/phone" and "Work phone/fax" go the same way. In 4.0, so do "Phone/text", "Phone/SMS", "Phone/TTY" and "Phone/pager", which get just `text`, `textphone` or `pager`.
- For a recipient that knows only `home`, `work` and `fax`, even "Voice/fax", "Landline/fax" and "Mobile/fax" become just `fax`.

### For the owner to decide
Each of these was seen, and is as README.md or NOTES.md says, but could hurt a user.
1. **A fax with any preference beats a number with none.** "Fax" with preference 100, the weakest, takes a car kit's one place from "Mobile". If the kit knows no labels, it's a plain `TEL:111`. With room for both in 2.1, it's the one marked `PREF`. This is the open question in NOTES.md.
2. **Punctuation hides a fax.** "Fax:", "Fax no.", "Fax #2", "Work – fax" with an en dash, "Home/work fax", and "Fax" with a pasted U+200E all count as numbers to call. Listed first, each takes the one place from "Mobile", as "Telefax" and "Pager" do. The mobile is reported.
3. **"Work/fax" loses its slash with no report.** It ranks as a shared line, but is written as `TEL;TYPE=work,fax`, just like "Work fax".
4. **`broader_labels` can't correct a label made of supported standard words.** With "Work/fax" listed as `[:work, :voice, :fax]`, it's still written without `voice`, and with no loss. The same entry for "Work fax" changes its rank, but not its labels.
5. **A wrong guess beside a custom label isn't reported.** "Car company" gets `TYPE=car,work` and no loss.
6. **An unlisted invisible character can push out a real number.** A preferred phone of just U+00AD, U+FE0F or U+061C takes the one place. The last is the Arabic mark of direction, and the other marks of direction count as blank. The real number is reported.
7. **Removing a vertical tab joins two lines.** Some office programs use one as a line break. The street "Flat 1", U+000B, "2 Mill Lane" becomes "Flat 12 Mill Lane". It's reported as `:control_characters`, but the same removal from a name that's only in `FN` isn't.
8. **A backslash in a 2.1 part is doubled.** The family name `Byron\` gives `N:Byron\\;Ada;;;`, which a reader that knows only `\;` would take for one part. No loss is reported.

## 2027-01-08, of b7d9338
No new bug was found. The "Phone/fax" bug above is still there. The program wasn't changed.

### What was tried
All of it went through a separate project that imports the package, and nothing panicked.
- Every Unicode character in a value, a part and a custom label, in the three versions, read back with Python's own line splitter and quoted-printable decoder. The blank ones are just those that README.md gives.
- Escapes, line breaks, `=`, wide characters and `END:VCARD` at every offset of the first three lines of a field. Every day and month, possible or not, in ten years and with none.
- About 67,000 labels of up to three words, with and without a slash, for 24 recipients. Word order never mattered, a slash between known words gave the labels of both sides, and no fax got `voice`. About 40 more labels by hand.
- 40,000 random contacts, each written twice with one thing changed. More room, more labels or another ability never cost a value its place. Allowing the note changed no other field. Blank details, unrelated entries and the order of a profile's lists changed no card.
- Rule 13: 30,000 contacts with no fax got the same cards and losses as from 1ea7dec, before faxes gave way.
- 100,000 and then 400,000 custom labels, moved addresses, slashes in a label, escapes in a URL and units in a stand-in name. Time grew in step with size, to at most 2 s.
- `stet release` and `stet prove deps` in the importing project, which both passed.

Again, no real address book, phone or outside vCard reader was available.

### For the owner to decide
Each of these was seen. None is clearly against the documents, but each could hurt a user.
1. **Someone else's birthday can become the contact's.** With 1 February 1990 labeled "Daughter" and then 3 April 1960 with no label, the standard 3.0 card has just `BDAY:1990-02-01`. The same happens if the contact's own is preferred but has no year. A "Birth name" that's listed first likewise becomes the only `N`. The losses are reported, but the card doesn't show them.
2. **A shared line typed without a slash is a fax.** "Phone, fax", "Phone-fax" and "Mobile, fax" each lose the one place to a "Pager" that's listed after them. "Phone, fax" is written as just `TYPE=fax`. This follows the ticket's rule.
3. **Turkish capitals miss an entry in `broader_labels`.** With "İş faksı" (work fax) listed as `[:work, :fax]`, the labels "İŞ FAKSI" and "iş faksı" aren't faxes, and take a car kit's one place from "Mobile". Nor does "FABRİKA" match "Fabrika". NOTES.md speaks of case without this limit.
4. **"Text telephone" is labeled for SMS.** It and "Text phone" are names for a deaf person's TTY, but in 4.0 they get `TYPE=text`, where "Textphone" and "TTY" get `textphone`. Beside a custom label, no loss is reported.
5. **A PO box reads as a house number once it's joined.** The box "12", street "Mill Lane" and city "York" become "12, Mill Lane, York", both in the note and for a recipient that takes no parts. The loss says "kept in the note" or `:parts`.
6. **A duplicate pushes out a different number.** With room for two, "111", "111" and "222" give `TEL:111` twice. The third is reported.
7. **A contact with only a nickname has no name.** "Addy" with a number gets an empty `FN` and `N` in 2.1, whose recipients list people by `N`. A structured name of just "Dr." also stands in ahead of the organization "York Clinic", with no loss.
8. **A pasted line break stays in a number or an address.** "111" and a line break gives `TEL:111\n` in 3.0, with no loss, and an e-mail address does the same.
9. **Every call pays for all of `broader_labels`.** Writing 5,000 small contacts took 0.02 s with no entries, 2.3 s with 1,000 and 23 s with 10,000, though none of them applied.
