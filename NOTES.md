# Notes

## Open questions
None.

## Rules that must always hold
1. Every detail that I supply is either written in the card or reported as lost.
2. When the recipient takes only one value of a kind, or only a few, the ones that I prefer most survive.
3. Folding a long line never splits a character or changes the value that is read back.
4. No text in a contact can add a field to the card, spill into another field or end the card early, even for a reader that also ends lines at U+0085, U+2028 and U+2029.
5. The card uses only the fields and labels that the recipient supports, and nothing is moved to the note unless I allow it.
6. A label that the recipient doesn't know is only replaced by a broader one, and I am told.
7. If my contact has a display name, a structured name or an organization that isn't blank, its card's `FN` isn't blank.
8. A blank value never takes the place of a real one, and is still reported.
9. A 2.1 card is all ASCII, and each value that I supply is read back from it just as from a 3.0 card for the same recipient, with the same losses.
10. No text in a contact can add a field to a 2.1 card or end it early, even for a reader that looks at each line alone: a line that continues a value never has a colon.
11. If my contact has a display name, a structured name or an organization that isn't blank, its 2.1 card's `N` isn't blank.
12. A fax never costs me a number that can be called just because it was listed first.
13. A contact with no fax gets the same card and the same losses as if faxes didn't give way.
14. A shared label never gets a silent label without a calling one.
15. A colon, a full stop, `#`, an en dash, an em dash or an invisible character around a label's words never changes its standard labels or its rank, unless `broader_labels` lists either spelling.
16. Text on two lines of a value never runs together.

## Other rules
- The places of a kind go to the most preferred values. One with no preference comes after any that has one. In a tie, a number that can be called beats a fax, and otherwise the earlier wins.
- Values are written by kind and in that order, except that every fax comes after the numbers that can be called. A fax that I prefer more keeps its place and its mark, and is still written last.
- A number with a blank label is never a fax, even if `broader_labels` lists that label.
- A value that can't be written, such as a date with no year for a recipient that needs one, is reported and gives way to the next.
- A card has at most one structured name, birthday and anniversary, whatever the profile says.
- In 3.0, a card with no structured name gets an empty `N`, even if the profile doesn't list names. The format requires it, and it's never guessed.
- In 2.1, that `N` is in the same place, and its given name is the whole text of the card's first `FN`. Its other parts are empty, it has no label or preference mark, and it changes no loss.
- Standing in for a display name adds no loss. So if a name is only in `FN`, it's reported as unsupported, and control characters that it lost there aren't reported apart from that.
- vCard 2.1 and 3.0 mark only the most preferred value of a kind, even if it's a fax and so isn't written first. A preference isn't reported as lost if its value is the only one of its kind in the card.
- An anniversary in 2.1 or 3.0 is written as `X-ANNIVERSARY`, and a nickname in 2.1 as `X-NICKNAME`. Each is written only if the profile lists it.
- In 2.1, labels are bare words in capitals, in the same order as in 3.0, and `PREF` comes last. Dates are spelled as in 4.0.
- A 2.1 value is written plainly if it has only the characters from space to `~`, doesn't end in `=`, and its whole line fits in 75 bytes. Any other, a custom label's too, is quoted-printable UTF-8. There the characters from `!` to `~` stand for themselves, except `=` and `:`, and a line break is `=0D=0A`.
- Each line of an encoded field takes as many whole characters as fit in 74 bytes, and each but the last then ends with `=`. A break may fall between CR and LF, or after an escaping backslash.
- What comes before a 2.1 value is never broken. If it leaves no room for the first character, the line ends with `=` straight after the colon. Only such a line may be longer than 75 bytes.
- A label made only of supported standard words loses nothing, whatever its case and the separators between them, unless its entry makes it shared and its words name a silent label and no calling one. "Mobile" and "cellular" are the same as `cell`.
- Any other label is looked up whole in `broader_labels`, where the later of two entries that differ only in case wins. An entry for "Desk" doesn't apply to "Desk 2". If a label isn't there, it's looked up word by word among the built-in ones. If one word is unknown, as in "Not work", nothing is guessed from the others.
- "Personal" and "private" fall under `home`, like words for a dwelling. "Office", "business", "company", "desk" and "job" fall under `work`.
- Beside a word for work, "personal" and "private" add nothing, so "Private office" is just `work`. A slash keeps words apart, so "Work/personal" is both.
- A landline or a mobile falls under `voice`, unless it's beside a word for a fax, a pager, text messages or a textphone. So "Landline fax" is just `fax`, and "Landline/fax" is both.
- In a label that has a word for a fax, a pager, text messages or a textphone, "phone" and "telephone" mean what "landline" does. In any other they add nothing, so "Work/home phone" isn't `voice`.
- A label with no supported broader one becomes `other` if the field has that, and is otherwise dropped. So a fax number may be written as a plain number, which is reported.
- Moved details follow the most preferred note after an empty line, whatever its label, in the contact's order and with English titles. They're still reported. A note whose own label is lost appears there twice. Blank values and preferences are never moved.
- Joined parts go in the given name, the organization's name or the street.
- CR LF, a lone CR, U+000B, U+000C, U+0085, U+2028 and U+2029 are each one line break, in every value and label. Only CR LF makes one of two characters. Each is read back as LF, which isn't reported as a loss. In a URL it becomes `%0A`, which is. No other control character ends a line, not even U+001C to U+001E.
- A character is a code point. So a fold may fall between a letter and its combining accent, and unfolding joins them again.
- Numbers, e-mail addresses and URLs aren't validated or trimmed, and duplicates aren't merged.
