import system { FakeStdout }

test "the demo prints the card and the losses that README.md shows" {
  var stdout = FakeStdout.new()
  with Console = edit stdout { main() }
  expect stdout.out.utf8_lossy().lines() == [
    "BEGIN:VCARD",
    "VERSION:3.0",
    "FN:Ada Lovelace",
    "N:Lovelace;Ada;;;",
    "TEL;TYPE=cell:+44 7700 900002",
    `NOTE:Name (Birth name): Ada Byron\nPhone (Office): +44 20 7946 0001\nPhone `,
    ` (iPhone): +44 7700 900002\nBirthday: 10 December 1815`,
    "END:VCARD",
    "",
    "Name (Birth name): Ada Byron - the recipient has no room for another (kept in the note)",
    "Phone (Office): +44 20 7946 0001 - the recipient has no room for another (kept in the note)",
    "Phone (iPhone): +44 7700 900002 - its label became cell (kept in the note)",
    "Birthday: 10 December 1815 - the recipient has no such field (kept in the note)",
  ]
}
