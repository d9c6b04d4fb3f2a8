// Lemmas about the texts of a contact.

part of contact

proof fn starts_visibly(text: Str) {
  require text.size > 0 and ' ' < text[0] < 0x7f
  claim is_visible(text)
}
