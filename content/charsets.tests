// part.tests has the tests of fields and file names, which it reads from whole headers.

pub const license_in_cp1256: [u8; 4] = [0xD1, 0xCE, 0xD5, 0xC9]

expect to_utf8("windows-1256", license_in_cp1256) == "رخصة"
expect to_utf8("", "رخصة") == "رخصة"
expect to_utf8("", license_in_cp1256) fails UnreadableText {}
expect to_utf8("x-made-up", "a") fails UnreadableText {}
expect to_utf8("utf-8\"\n\nb", "a") fails UnreadableText {}
