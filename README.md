# cardwriter

A Stet package that writes a contact as a vCard for a described recipient, and lists whatever that recipient will lose.
