# mailsplit

A library for C that splits old mailbox (mbox) files into messages and decoded attachments.
