# Notes

## Rules that must always hold
1. Every detail that I supply is either written in the card or reported as lost.
2. When the recipient takes only one value of a kind, or only a few, the ones that I prefer most survive.
3. Folding a long line never splits a character or changes the value that is read back.
4. No text in a contact can add a field to the card, spill into another field or end the card early.
5. The card uses only the fields and labels that the recipient supports, and nothing is moved to the note unless I allow it.
6. A label that the recipient doesn't know is only replaced by a broader one, and I am told.
