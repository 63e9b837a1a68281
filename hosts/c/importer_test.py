"""Runs the importer on mail that Python's own libraries wrote, and compares it with what went in."""

import binascii
import dataclasses
import email.message
import itertools
import mailbox
import pathlib
import random
import re
import shutil
import subprocess
import tempfile
import time
import unittest

# ---- Mail to import

FULL_LINE = b"M" + b"86%A" * 15 + b"\n"

ALI_TOP = b"From ali@pearl.example Mon Jan  3 10:00:00 2005\nMessage-ID: <1@x>\nFrom: ali@pearl.example\n"
LIVE = ALI_TOP + b"\nKeep\n\n"
DELETED = ALI_TOP + b"X-Mozilla-Status: 0009\n\nGone\n\n"
PDF = b"Content-Type: application/pdf; name=a.pdf\nContent-Transfer-Encoding: base64\n\nQUJDRA==\n"
WITH_PDF = ALI_TOP + b"Content-Type: multipart/mixed; boundary=b\n\n--b\n" + PDF + b"--b--\n\n"

LINES = [
    "Dear Registrar,",
    "",
    "From 1 March we trade from Warehouse 12.",
    "From Ahmed\nTo: Licensing\nSubject: Visa quota",
    "نرجو تجديد الرخصة",
    "-- ",
]


def make_message(rng, bodies, depth=0):
    """Returns a random message, and adds its texts and attachments to `bodies`."""
    message = email.message.EmailMessage()
    message["From"] = "amal@pearl.example"
    message["Subject"] = "طلب رخصة"
    text = "".join(line + "\n" for line in rng.choices(LINES, k=8))
    charset = rng.choice(["utf-8", "windows-1256"])
    message.set_content(text, charset=charset, cte=rng.choice(["8bit", "base64", "quoted-printable"]))
    bodies.append(text.encode(charset))

    for _ in range(rng.randrange(4)):
        if depth < 3 and rng.random() < 0.3:
            message.add_attachment(make_message(rng, bodies, depth + 1))
        else:
            bodies.append(rng.randbytes(rng.choice([0, 1, 2, 57, 1000, 100_000])))
            message.add_attachment(bodies[-1], "application", "pdf", filename="جواز السفر.pdf")
    return message


def make_messages(rng):
    """Returns 100 random messages as bytes, and a list of each one's texts and attachments."""
    all_bodies = [[] for _ in range(100)]
    return [make_message(rng, bodies).as_bytes() for bodies in all_bodies], all_bodies


def separator(number):
    return f"From amal@pearl.example {time.asctime(time.gmtime(1e9 + number * 40_000))}\n".encode()


def pasted(name, contents, backtick):
    lines = [contents[at : at + 45] for at in range(0, len(contents), 45)] + [b""]
    encoded = b"".join(binascii.b2a_uu(line, backtick=backtick) for line in lines)
    return f"begin 644 {name}\n{encoded.decode()}end\n"


def zeroed(contents, start, end):
    return contents[:start] + bytes(end - start) + contents[end:]


# ---- Running the importer, and reading what it wrote

ZEROS = "has ZEROS, so mail may be lost"
WRONG_LENGTH = "is a deleted letter that ends wrong_length"


@dataclasses.dataclass
class Stretch:
    """What the report says of a message or some debris, apart from its parts and doubts."""

    kind: str
    start: int
    end: int | None = None
    ending: str | None = None
    warnings: list[str] = dataclasses.field(default_factory=list)


def stretches_in(report):
    stretches = []
    for line in report.splitlines():
        if found := re.match(r"\d+: (message|debris) at (\d+)", line):
            stretches.append(Stretch(kind=found[1], start=int(found[2])))
        elif found := re.fullmatch(r"  ends at (\d+)(?:: (\w+))?", line):
            stretches[-1].end, stretches[-1].ending = int(found[1]), found[2]
        elif line.strip() in [ZEROS, WRONG_LENGTH]:
            stretches[-1].warnings.append(line.strip())
    return stretches


def message_at(start, end, *warnings):
    return Stretch("message", start, end, "blank_line", list(warnings))


def debris_at(start, end, *warnings):
    return Stretch("debris", start, end, None, list(warnings))


class ImporterTest(unittest.TestCase):
    """This has the helpers, and its subclasses have the tests."""

    def setUp(self):
        self.folder = pathlib.Path(self.enterContext(tempfile.TemporaryDirectory()))
        self.rng = random.Random(1)

    def run_importer(self, contents, *charset):
        """Returns the report, and checks that the stored stretches add up to the mailbox."""
        shutil.rmtree(self.folder / "out", ignore_errors=True)
        command = ["dist/importer", "/dev/stdin", self.folder / "out", *charset]
        report = subprocess.run(command, input=contents, stdout=subprocess.PIPE, check=True).stdout
        self.assertTrue(b"".join(self.stored("*.mbox", "*.debris")) == contents)
        return report.decode()

    def stored(self, *patterns):
        """Returns the contents of the matching files, in the order of their numbers."""
        paths = [path for pattern in patterns for path in (self.folder / "out").glob(pattern)]
        paths.sort(key=lambda path: [int(word) for word in path.name.split(".") if word.isdigit()])
        return [path.read_bytes() for path in paths]

    def import_letter(self, body):
        """Returns the report on a letter's parts, and the files that hold them."""
        report = self.run_importer(separator(0) + b"Message-ID: <1@x>\nSubject: License\n\n" + body)
        paths = (self.folder / "out").glob("1.[0-9]*")
        return report.splitlines()[1:-1], {path.name: path.read_bytes() for path in paths}

    def check_intact(self, contents, all_bodies):
        report = self.run_importer(contents)
        self.assertNotIn("DOUBTFUL", report)
        self.assertIn("(جواز السفر.pdf)", report)
        self.assertEqual(len(self.stored("*.mbox")), len(all_bodies))
        for number, bodies in enumerate(all_bodies, 1):
            self.assertTrue(self.stored(f"{number}.*.txt", f"{number}.*.bin") == bodies, number)
            self.assertIn("1 Subject: طلب رخصة\n", self.stored(f"{number}.fields")[0].decode())

    def check_stretches(self, contents, *expected):
        self.assertEqual(stretches_in(self.run_importer(contents)), list(expected))


# ---- The tests


class WholeMailboxTest(ImporterTest):
    def test_the_example(self):
        report = self.run_importer(pathlib.Path("examples/applications.mbox").read_bytes())
        self.assertEqual(report, pathlib.Path("examples/applications.txt").read_text())

    def test_a_mailbox_with_quoting_and_no_lengths(self):
        messages, all_bodies = make_messages(self.rng)
        box = mailbox.mbox(self.folder / "box")
        for message in messages:
            box.add(message)
        box.close()
        self.check_intact((self.folder / "box").read_bytes(), all_bodies)

    def test_a_mailbox_with_lengths_and_no_quoting(self):
        messages, all_bodies = make_messages(self.rng)
        contents = b""
        for number, message in enumerate(messages):
            length = len(message.split(b"\n\n", 1)[1])
            contents += separator(number) + b"Content-Length: %d\n%s\n" % (length, message)
        self.check_intact(contents, all_bodies)

    def test_a_mailbox_whose_messages_were_each_cut_short(self):
        messages, all_bodies = make_messages(self.rng)
        pieces = []
        for number, message in enumerate(messages):
            size = self.rng.randrange(message.index(b"\n\n"), len(message))
            pieces.append(separator(number) + message[:size])

        self.run_importer(b"".join(pieces))
        self.assertEqual([len(found) for found in self.stored("*.mbox")], list(map(len, pieces)))
        for number, bodies in enumerate(all_bodies, 1):
            self.assertTrue(all(body in bodies for body in self.stored(f"{number}.*.bin")), number)

    def test_a_doubt_at_the_start_of_the_file_is_no_split(self):
        self.assertIn("  not split at 0, DOUBTFUL\n", self.run_importer(separator(0) + b"junk\n\n" + LIVE))


class CharsetTest(ImporterTest):
    def test_unencoded_arabic_is_read_in_the_given_charset(self):
        letter = (
            "Message-ID: <1@x>\nSubject: رخصة\nContent-Type: multipart/mixed; boundary=b\n\n"
            '--b\nContent-Type: application/pdf; name="رخصة.pdf"\n\nx\n--b--\n\n'
        )
        report = self.run_importer(separator(0) + letter.encode("cp1256"), "windows-1256")
        self.assertIn("(رخصة.pdf)", report)
        self.assertIn("1 Subject: رخصة\n", self.stored("1.fields")[0].decode())

    def test_a_name_is_read_as_it_was_written_in_any_field_at_any_depth(self):
        # Windows-1252 has no letter for this word's first byte in cp1256, nor for its last in UTF-8.
        word = "پرخصة ملف"
        unusable = ["", "; charset=US-ASCII", "; charset=utf-8", "; charset=x-nonsense"]
        writings = [(word, codec, declared) for codec in ["cp1256", "utf-8"] for declared in unusable]
        writings += [("Café", "latin-1", "; charset=iso-8859-1"), ("Дубай", "koi8-r", "; charset=koi8-r")]
        namings = ['; name="%s.pdf"', ';\n name*0="%s"; name*1=".pdf"']
        namings += ['\nContent-Disposition: attachment; filename="../%s.pdf"']
        multipart = "Content-Type: multipart/mixed; boundary=b; charset=koi8-r\n\n--b\n"
        nestings = ["", multipart, multipart + "Content-Type: message/rfc822\n\n"]

        contents, names = b"", []
        for (name, codec, declared), naming, nesting in itertools.product(writings, namings, nestings):
            part = f"Subject: {name}\nContent-Type: application/pdf{declared}{naming % name}\n\nx\n\n"
            contents += separator(0) + f"Message-ID: <1>\n{nesting}{part}".encode(codec)
            names.append(name)

        report = self.run_importer(contents, "windows-1256")
        self.assertEqual(re.findall(r"\((.*)\.pdf\)", report), names)
        self.assertEqual(re.findall("Subject: (.*)", b"".join(self.stored("*.fields")).decode()), names)

    def test_an_unknown_charset_is_refused_before_the_folder_is_made(self):
        for charset in [b"x-nonsense", b"\xff", b"a" * 1000]:
            command = ["dist/importer", "examples/applications.mbox", self.folder / "out", charset]
            run = subprocess.run(command, capture_output=True)
            self.assertEqual((run.returncode, run.stdout), (2, b""))
            self.assertEqual(run.stderr, charset + b": unknown charset\n")
            self.assertFalse((self.folder / "out").exists())


class PastedFileTest(ImporterTest):
    def test_a_text_stays_in_one_file_around_a_pasted_one(self):
        body = b"See below.\nbegin 644 lease.pdf\n" + FULL_LINE + b"#0V%T\n`\nend\nAli\n\n"
        report, files = self.import_letter(body)
        self.assertEqual(report, ["  1.1.txt (text/plain)", "  1.2.bin (lease.pdf)"])
        self.assertEqual(files, {"1.1.txt": b"See below.\nAli\n", "1.2.bin": b"a" * 45 + b"Cat"})

    def test_each_pasted_file_has_its_own_verdict(self):
        body = b"begin 644 a.pdf\n" + FULL_LINE + b"begin 0600 b.pdf\n#9F5E\nend\n"
        report, files = self.import_letter(body + b"begin 644 c.pdf\n" + FULL_LINE + b"ALI\n\nRegards\n\n")
        self.assertEqual(
            [line for line in report if "INCOMPLETE" in line],
            ["  1.2.bin is INCOMPLETE: cut_off", "  1.4.bin is INCOMPLETE: cut_off"],
        )
        whole = {"1.1.txt": b"ALI\n\nRegards\n", "1.3.bin": b"fee"}
        self.assertEqual(files, whole | {f"1.{part}.bin.incomplete": b"a" * 45 for part in [2, 4]})

    def test_a_whole_file_in_a_text_that_is_cut_off(self):
        report, files = self.import_letter(b"begin 644 a.pdf\n#0V%T\nend")
        self.assertEqual(report[-1], "  1.1.txt is INCOMPLETE: cut_off")
        self.assertEqual(files, {"1.1.txt.incomplete": b"", "1.2.bin": b"Cat"})

    def test_files_that_python_encoded_come_back_exactly_from_any_transfer_encoding(self):
        files = [self.rng.randbytes(size) for size in [*range(92), 200_000]]
        text = "".join(f"{len(file)}:\n" + pasted("رخصة.pdf", file, len(file) % 2) for file in files)
        contents = b""
        for encoding in ["8bit", "base64", "quoted-printable"]:
            message = email.message.EmailMessage()
            message["Message-ID"] = "<1@x>"
            message.set_content(text, charset="windows-1256", cte=encoding)
            message.add_attachment(b"last", "application", "pdf")
            contents += separator(0) + message.as_bytes() + b"\n"

        report = self.run_importer(contents)
        self.assertEqual(report.count("(رخصة.pdf)"), 3 * len(files))
        self.assertEqual(self.stored("*.txt"), [b"".join(b"%d:\n" % len(file) for file in files)] * 3)
        self.assertTrue(self.stored("*.bin") == (files + [b"last"]) * 3)
        self.assertIn(b"\n96 Content-Type: application/pdf\n", self.stored("1.fields")[0])


class DeletedLetterTest(ImporterTest):
    def test_a_deleted_letter_is_stored_as_debris(self):
        report = self.run_importer(LIVE + DELETED + LIVE)
        self.assertIn("97: blank_line\n2: debris at 97\n  ends at 217\n3: message at 217\n", report)
        self.assertEqual(self.stored("2.*"), [DELETED])
        self.assertEqual(self.stored("2.debris", "*.txt"), [b"Keep\n", DELETED, b"Keep\n"])

    def test_letters_that_python_marked_as_deleted_are_skipped(self):
        messages, all_bodies = make_messages(self.rng)
        box = mailbox.mbox(self.folder / "box")
        flags = [self.rng.choice(["", "RO", "RFA", "D", "RODFA"]) for _ in messages]
        for contents, letters in zip(messages, flags):
            message = mailbox.mboxMessage(contents)
            message.set_flags(letters)
            box.add(message)
        box.close()

        self.assertNotIn("DOUBTFUL", self.run_importer((self.folder / "box").read_bytes()))
        for number, (bodies, letters) in enumerate(zip(all_bodies, flags), 1):
            self.assertEqual(len(self.stored(f"{number}.debris")), "D" in letters, number)
            expected = [] if "D" in letters else bodies
            self.assertTrue(self.stored(f"{number}.*.txt", f"{number}.*.bin") == expected, number)

    def test_a_split_between_deleted_letters_is_reported_if_a_length_is_against_it(self):
        report = self.run_importer(ALI_TOP + b"X-Status: D\nContent-Length: 2\n\nGone\n\n" + DELETED)
        second = "2: debris at 127\n  split at 127, DOUBTFUL\n  ends at 247\n"
        first = "1: debris at 0\n  is a deleted letter that ends wrong_length\n  ends at 127\n"
        self.assertEqual(report, first + second)

    def test_a_deleted_letter_with_a_wrong_length_is_marked_before_padding_or_the_end(self):
        letter = ALI_TOP + b"X-Status: D\nContent-Length: %d\n\nGone\n\n"
        contents = letter % 60 + bytes(8) + LIVE
        self.check_stretches(
            contents, debris_at(0, 128, WRONG_LENGTH), debris_at(128, 136), message_at(136, 233)
        )
        self.check_stretches(LIVE + letter % 2, message_at(0, 97), debris_at(97, 224, WRONG_LENGTH))
        self.check_stretches(LIVE + letter % 5, message_at(0, 97), debris_at(97, 224))

    def test_a_deleted_letter_with_zeros_and_a_wrong_length_has_both_warnings(self):
        report = self.run_importer(ALI_TOP + b"X-Status: D\nContent-Length: 2\n\nGo\0e\n\n" + LIVE)
        self.assertEqual(
            report,
            "1: debris at 0\n"
            "  has ZEROS, so mail may be lost\n"
            "  is a deleted letter that ends wrong_length\n"
            "  ends at 127\n"
            "2: message at 127, DOUBTFUL\n"
            "  2.1.txt (text/plain)\n"
            "  ends at 224: blank_line\n",
        )


class ZerosTest(ImporterTest):
    def test_a_letter_that_zeros_have_joined_to_another_is_marked(self):
        for start, end in [(80, 294), (230, 294)]:
            contents = zeroed(WITH_PDF + WITH_PDF + LIVE, start, end)
            self.check_stretches(contents, message_at(0, 460, ZEROS), message_at(460, 557))
        self.assertEqual(self.stored("*.bin"), [b"ABCD"])

        contents = DELETED + zeroed(LIVE, 0, 64) + LIVE
        self.check_stretches(contents, debris_at(0, 217, ZEROS), message_at(217, 314))

    def test_a_letter_whose_boundary_is_zeros_is_marked(self):
        self.check_stretches(WITH_PDF.replace(b"--b\nContent-Type", bytes(16)), message_at(0, 230, ZEROS))

    def test_zeros_between_letters_or_in_a_decoded_file_mark_nothing(self):
        first = Stretch("message", 0, 230, "doubtful_boundary")
        self.check_stretches(WITH_PDF + bytes(8) + LIVE, first, debris_at(230, 238), message_at(238, 335))
        self.check_stretches(WITH_PDF.replace(b"QUJDRA==", b"AAAA"), message_at(0, 226))
        self.assertEqual(self.stored("*.bin"), [bytes(3)])


unittest.main()
