// Writes a contact as a vCard for a described recipient, and lists what that recipient will lose.

pub module
