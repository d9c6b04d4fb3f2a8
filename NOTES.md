# Notes

## Rules that must always hold
1. Every detail that I supply is either written in the card or reported as lost.
2. When the recipient takes only one value of a kind, or only a few, the ones that I prefer most survive. A blank value never takes the place of a real one, and a fax never costs me a number that can be called just because it was listed first.
3. Folding a long line never splits a character or changes the value that is read back.
4. No text in a contact can add a field to the card, spill into another field or end the card early. That holds even for a reader that also ends lines at U+0085, U+2028 and U+2029, and for a reader of 2.1 that looks at each line alone: there, a line that continues a value never has a colon.
5. Text on two lines of a value never runs together.
6. The card uses only the fields and labels that the recipient supports, and nothing is moved to the note unless I allow it.
7. A label that the recipient doesn't know is only replaced by a broader one, and I am told.
8. A shared label never gets a silent label without a calling one.
9. A colon, a full stop, `#`, an en dash, an em dash or an invisible character around a label's words never changes its standard labels or its rank, unless `broader_labels` lists either spelling.
10. If my contact has a display name, a structured name or an organization that isn't blank, its card's `FN` isn't blank, and in 2.1 neither is its `N`.
11. A 2.1 card is all ASCII, and each value that I supply is read back from it just as from a 3.0 card for the same recipient, with the same losses.

## Other rules
### Fields
- In 3.0, a card with no structured name gets an empty `N`, even if the profile doesn't list names. The format requires it, and it's never guessed.
- The `N` that 2.1 makes from `FN` is in the same place as that one. Its other parts are empty, and it has no label or preference mark.
- A name that's only in `FN` is reported as unsupported, and control characters that it lost there aren't reported apart from that.
- vCard 2.1 and 3.0 mark only the most preferred value of a kind. A preference isn't reported as lost if its value is the only one of its kind in the card.
- An anniversary in 2.1 or 3.0 is written as `X-ANNIVERSARY`, and a nickname in 2.1 as `X-NICKNAME`.
- Moved details follow the most preferred note after an empty line, whatever its label, in the contact's order and with English titles. A note whose own label is lost appears there twice.
- A character is a code point. So a fold may fall between a letter and its combining accent, and unfolding joins them again.

### The words of a label
- "Mobile" and "cellular" are the same as `cell`.
- "Personal" and "private" fall under `home`, like words for a dwelling. "Office", "business", "company", "desk" and "job" fall under `work`.
- Beside a word for work, "personal" and "private" add nothing, so "Private office" is just `work`. A slash keeps words apart, so "Work/personal" is both.
- A landline or a mobile falls under `voice`, unless it's beside a word for a silent label. So "Landline fax" is just `fax`, and "Landline/fax" is both. Nor does `cell` become `voice` in an entry such as `[:cell, :fax]`.
- In a label that has a word for a silent label, "phone" and "telephone" mean what "landline" does. In any other they add nothing, so "Work/home phone" isn't `voice`.
- A number with a blank label is never a fax, even if `broader_labels` lists that label.

### The spelling of 2.1
- Labels are bare words in capitals, in the same order as in 3.0, and `PREF` comes last. Dates are spelled as in 4.0.
- A custom label is encoded like any other value. In an encoded value, which is UTF-8, the characters from `!` to `~` stand for themselves, except `=` and `:`, and a line break is `=0D=0A`.
- Each line of an encoded field takes as many whole characters as fit in 74 bytes, before any `=` that ends it. A break may fall between CR and LF, or after an escaping backslash.
- What comes before a value is never broken. If it leaves no room for the first character, the line ends with `=` straight after the colon.
