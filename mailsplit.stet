// Splits a mailbox file into messages and decoded attachments.

pub module
