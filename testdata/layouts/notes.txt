Not mail.
