// Writes a contact as a vCard for a described recipient, and lists what that recipient will lose.

pub module

import ./src/contact as contacts
import ./src/expected { card_fields }
import ./src/fitting { marking_of }
import ./src/labels/standard
import ./src/losses { is_left_out }
import ./src/naming { is_named, stands_in }
import ./src/overflow { belongs_in_note, has_moved, is_needed_for }
import ./src/planning { is_true_of }
import ./src/profile
import ./src/ranking { entries_of, entry_of, places, survives }
import ./src/reading { ReadField, read_card }
import ./src/rules {
  count_fields, displaces, has_note_of, has_stronger_preference, is_one_card_for, is_required,
  is_shown_as, is_written, lists_a_name, shows_a_name,
}
import ./src/syntax
import ./src/text/cleaning { has_unicode_break, is_printable }
import ./src/text/folding { is_well_folded, unfolded }
import ./src/text/lines { split_lines }
import ./src/text/quoting { continues_safely, is_well_quoted }

pub type Contact = contacts.Contact
pub type Detail = contacts.Detail
pub type Value = contacts.Value
pub type Kind = contacts.Kind
pub type Preference = contacts.Preference
pub type Name = contacts.Name
pub type Organization = contacts.Organization
pub type Address = contacts.Address
pub type Date = contacts.Date

pub type Profile = profile.Profile
pub type Field = profile.Field
pub type MaxValues = profile.MaxValues
pub type Label = standard.Label
pub type Version = syntax.Version

pub type Loss = losses.Loss
pub type Lost = losses.Lost
pub type Reason = losses.Reason

// The text is ready to save as a .vcf file. The losses are in the order of the contact's details.
pub data Card { text: Text, losses: List<Loss> }

// Writes as much of a contact as the recipient can take, and reports the rest.
pub fn write(contact: Contact, recipient: Profile) -> Card {
  spec fields = read_card(result.text, recipient.version)
  spec entries = entries_of(contact.details, recipient)

  // Every detail can be read back from the text, with no label but its own or broader ones, or is
  // reported.
  claim every position, detail in contact.details {
    is_left_out(result.losses, position)
      or is_written(entry_of(position, detail, recipient), fields, result.losses, recipient)
  }

  claim every loss in result.losses { contact.details.get(loss.position) == loss.detail }

  // Just those values are left out that can't be written, or whose places went to more preferred
  // ones. Each is reported with a true reason.
  claim every entry in entries {
    is_left_out(result.losses, entry.position) != survives(entry, entries, recipient)
  }

  claim every loss in result.losses {
    if loss.lost is :value(reason) { is_true_of(reason, loss.detail.value, recipient) }
  }

  // A fax keeps its place at the cost of a number that can be called only if it's preferred more.
  claim every fax in entries {
    every number in entries {
      if fax.is_fax and not number.is_fax and displaces(fax, number, result.losses) {
        has_stronger_preference(fax.detail, number.detail)
      }
    }
  }

  // Nothing, not even a fax, gives way to a value that's preferred less.
  claim every kept in entries {
    every dropped in entries {
      if displaces(kept, dropped, result.losses) {
        not has_stronger_preference(dropped.detail, kept.detail)
      }
    }
  }

  // Each kind fills all the room that it has, and never has more fields than the recipient takes.
  claim every kind: Kind {
    needs_one = is_required(kind, recipient.version) or is_needed_for(result.losses, kind)
    count_fields(fields, kind, recipient.version)
      == max(places(kind, entries, recipient), Int(needs_one))
  }

  claim every kind: Kind {
    if recipient.fields.get(kind) is some(field) and field.max_values is some(limit) {
      count_fields(fields, kind, recipient.version) <= limit
    }
  }

  // The card says whose it is if the contact does, even without a display name.
  claim if is_named(entries) { shows_a_name(fields) }
  claim if not is_named(entries) { fields.has(ReadField { name: "FN", parts: [""] }) }
  claim every entry in entries {
    if stands_in(entry, entries) { is_shown_as(fields, entry.detail.value) }
  }

  // A recipient of 2.1 lists people by N, so there that says whose it is too.
  claim if recipient.version is :v2_1 and is_named(entries) { lists_a_name(fields) }

  // Lost values and labels go in the note just if that's allowed, and can then be read there.
  claim every loss in result.losses { loss.is_in_note == belongs_in_note(loss.lost, recipient) }
  claim if has_moved(result.losses) {
    recipient.moves_to_note and has_note_of(fields, result.losses)
  }

  // The text is one card with exactly the chosen fields, whatever the contact's texts hold.
  claim if planning.plan_card(
    contact.details,
    recipient,
    marking_of(recipient.version),
  ) returns chosen {
    fields == card_fields(chosen.properties, recipient.version)
  }

  claim is_one_card_for(recipient, fields)
  claim every line in split_lines(unfolded(result.text)) { is_printable(line) }

  // A reader that also ends lines at U+0085, U+2028 and U+2029 finds the same fields, whether it
  // looks for them before or after it unfolds.
  claim not has_unicode_break(result.text) and not has_unicode_break(unfolded(result.text))

  // No line has more than 75 bytes, or part of a character.
  claim if recipient.version is not :v2_1 { is_well_folded(result.text) }

  // The same goes for 2.1, except that what comes before a value is never broken. It's all ASCII.
  claim if recipient.version is :v2_1 { is_well_quoted(result.text) }

  // Even a reader that looks at each line alone finds no field in one that continues a value.
  claim if recipient.version is :v2_1 { continues_safely(split_lines(result.text)) }

  plan = planning.plan_card(contact.details, recipient, marking_of(recipient.version))
  proof rules.carries_over(contact.details, plan.properties, plan.losses, recipient)
  proof ranking.survivors_come_first(entries, recipient)
  proof rules.names_carry_over(plan.properties, recipient.version)
  proof rules.is_listed_by_name(plan.properties)
  Card { text: syntax.card_text(plan.properties, recipient.version), losses: plan.losses }
}
