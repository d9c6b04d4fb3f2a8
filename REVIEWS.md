# Reviews

## 2027-01-08, of bf12482
One bug was found. The program wasn't changed.

### What was tried
All of it went through a separate project that imports the package.
- 40,000 random contacts and profiles in the three versions, with many ties, faxes, blank values, every line break, escapes and a card inside a value. A new reader and a new model agreed with every field and loss. Their labels came from a list of 14.
- About 40 more labels by hand, some with custom labels or `broader_labels`; the edges of dates; and the two examples in README.md.
- 100,000 and then 400,000 tied phones, notes, names, units, words in a label, combining marks and `broader_labels` entries, and a 14 MB note. Time grew in step with size, and no call took over 1.3 s. Nothing panicked.

No real address book, phone or outside vCard reader was available.

### Bug: a shared "Phone/fax" line is labeled as just a fax
**Input.** The display name "Ada" and the phone "111" labeled "Phone/fax", for `Profile.standard` in any version. Those profiles know both `voice` and `fax`.

**Right answer.** A field that still says that the number takes calls: `TEL;TYPE=voice,fax:111`, as "Landline/fax" gets, or at least a plain `TEL:111`. README.md calls "Phone/fax" a shared line that can be called, and SPEC.md and rule 6 in NOTES.md let a label be replaced only by a broader one. `fax` alone is narrower, since a number is `voice` by default only if it has no type.

**What it did.** It wrote `TEL;TYPE=fax:111` (`TEL;FAX:111` in 2.1), the very line that a number labeled "Fax" gets, and reported `:label([:fax])`.
- Add "222" labeled "Mobile", for a 2.1 car kit with room for one phone and the labels `voice`, `fax` and `cell`. The shared line keeps the place as a number that can be called, and the card's only number is then `TEL;FAX:111`.
- If the field takes custom labels, it gets `item1.TEL;TYPE=fax:111` beside the custom label, and no loss is reported.
- "Telephone/Fax", "Fax/phone" and "Work phone/fax" go the same way. In 4.0, so do "Phone/text", "Phone/SMS", "Phone/TTY" and "Phone/pager", which get just `text`, `textphone` or `pager`.
- For a recipient that knows only `home`, `work` and `fax`, even "Voice/fax", "Landline/fax" and "Mobile/fax" become just `fax`.

### For the owner to decide
Each of these was seen, and is as README.md or NOTES.md says, but could hurt a user.
1. **A fax with any preference beats a number with none.** "Fax" with preference 100, the weakest, takes a car kit's one place from "Mobile". If the kit knows no labels, it's a plain `TEL:111`. With room for both in 2.1, it's the one marked `PREF`. This is the open question in NOTES.md.
2. **Punctuation hides a fax.** "Fax:", "Fax no.", "Fax #2", "Work – fax" with an en dash, "Home/work fax", and "Fax" with a pasted U+200E all count as numbers to call. Listed first, each takes the one place from "Mobile", as "Telefax" and "Pager" do. The mobile is reported.
3. **"Work/fax" loses its slash with no report.** It ranks as a shared line, but is written as `TEL;TYPE=work,fax`, just like "Work fax".
4. **`broader_labels` can't correct a label made of supported standard words.** With "Work/fax" listed as `[:work, :voice, :fax]`, it's still written without `voice`, and with no loss. The same entry for "Work fax" changes its rank, but not its labels.
5. **A wrong guess beside a custom label isn't reported.** "Car company" gets `TYPE=car,work` and no loss.
6. **An unlisted invisible character can push out a real number.** A preferred phone of just U+00AD, U+FE0F or U+061C takes the one place. The last is the Arabic mark of direction, and the other marks of direction count as blank. The real number is reported.
7. **Removing a vertical tab joins two lines.** Some office programs use one as a line break. The street "Flat 1", U+000B, "2 Mill Lane" becomes "Flat 12 Mill Lane". It's reported as `:control_characters`, but the same removal from a name that's only in `FN` isn't.
8. **A backslash in a 2.1 part is doubled.** The family name `Byron\` gives `N:Byron\\;Ada;;;`, which a reader that knows only `\;` would take for one part. No loss is reported.
