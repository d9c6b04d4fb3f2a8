import ./standard { Label }

// The built-in words that fall under each standard label, without meaning quite the same.
pub table narrower_words(label: Label) -> Str {
  :home      => "house apartment flat cottage residence personal private"
  :work      => "office business company desk job"
  :cell      => "android smartphone cellphone"
  :voice     => "landline"
  :text      => "sms"
  :pager     => "beeper"
  :textphone => "tty"
  :postal    => "mailing"
  :parcel    => "shipping delivery"
  else       => ""
}
