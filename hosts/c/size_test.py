"""Pipes huge and hostile mailboxes through the library, and checks its counts and its memory.

Each input is large enough that quadratic work would never finish.
"""

import base64
import itertools
import subprocess
import unittest

MB = 1 << 20
SEPARATOR = b"From amal@pearl.example Mon Jan  3 10:00:00 2005\n"
TOP = SEPARATOR + b"Message-ID: <1@pearl.example>\nSubject: License\n"
MULTIPART = b"Content-Type: multipart/mixed; boundary=next\n\n--next\n"
PDF = b"Content-Type: application/pdf\nContent-Transfer-Encoding: %s\n\n"


class SizeTest(unittest.TestCase):
    def check(self, pieces, chunk_size=65536, max_mb=100, flags=(), **expected):
        """Returns the peak memory, in megabytes."""
        command = ["dist/count", str(chunk_size), *flags]
        with subprocess.Popen(command, stdin=subprocess.PIPE, stdout=subprocess.PIPE) as child:
            child.stdin.writelines(pieces)
            report = child.communicate()[0].decode()

        self.assertEqual(child.returncode, 0)
        counts = {name: int(value) for name, value in (item.split("=") for item in report.split())}
        peak_mb = counts.pop("peak_mb")
        self.assertLess(peak_mb, max_mb)
        usual = dict(messages=1, debris=0, doubts=0, attached_bytes=0, incomplete=0)
        self.assertEqual(counts, usual | expected | {"bytes": sum(map(len, pieces))})
        return peak_mb

    def check_is_quick(self, mailbox, flags=()):
        """A megabyte takes under a second, and minutes if the work is quadratic."""
        command = ["dist/count", "65536", *flags]
        subprocess.run(command, input=mailbox, stdout=subprocess.DEVNULL, check=True, timeout=20)

    def test_five_gigabytes_of_applications(self):
        scan = PDF % b"base64" + base64.encodebytes(bytes(range(256)) * 1024)
        message = TOP + MULTIPART + b"\nFrom March on.\n--next\n" + scan + b"--next--\n\n"
        self.check([message] * 15_000, messages=15_000, attached_bytes=15_000 * 256 * 1024)

    def test_an_attachment_on_one_line(self):
        line = [b"QUJD" * MB] * 100 + [b"RA==\n\n"]
        self.check([TOP, PDF % b"base64"] + line, attached_bytes=300 * MB + 1)

    def test_a_long_run_of_zeros(self):
        letter = TOP + b"Content-Length: 0\n\n"
        self.check([letter] + [bytes(MB)] * 500 + [letter], max_mb=300, messages=2, debris=1)

    def test_lengths_that_all_point_far_ahead(self):
        letter = (TOP + b"Content-Length: 60000000\n\n").ljust(9998, b"x") + b"\n\n"
        self.check([letter] * 50_000, max_mb=300, messages=50_000, doubts=49_999, incomplete=50_000)

    def test_lines_full_of_from(self):
        self.check([TOP, b"\n", b"From x\n" * MB, b"xFrom " * MB, b"\n\n"])

    def test_fields_that_end_like_separators(self):
        self.check([TOP, b"\n"] + [b"a:b" + SEPARATOR] * 200_000 + [b"\n"], doubts=200_000)

    def test_headers_full_of_unclear_separators(self):
        header = b"a: bFrom \n" * 100_000 + b"\n"
        self.check([TOP, b"\n"] + [header] * 10)

    def test_a_long_charset_and_many_fields(self):
        content_type = b"Content-Type: text/plain; charset=" + b"a" * 400_000 + b"\n"
        self.check_is_quick(TOP + content_type + b"a:\xe9\n" * 150_000 + b"\n")

    def test_debris_of_fields_with_zeros_before_from(self):
        self.check_is_quick(b"a:\0From x\n" * 100_000)

    def test_any_from_line_repeated_in_what_may_be_a_header(self):
        places = [b"", TOP + b"\n"]
        starts = [b"", b"a:", b">", b" "]
        leads = [b"", b" ", b"\0", b"\x1a", b"\xef\xbb\xbf", b"From "]
        lines = [b"From x\n", b"From \n", SEPARATOR]
        for place, *unit in itertools.product(places, starts, leads, lines, [b"", b"a:b\n"]):
            with self.subTest(place=place, unit=unit):
                self.check_is_quick(place + b"".join(unit) * (MB // len(b"".join(unit))))

    def test_any_long_value_with_many_fields(self):
        values = [b"Content-Type: a/", b"Content-Transfer-Encoding: ", b"Content-Disposition: "]
        values += [b"Content-Type: multipart/a; %s=" % name for name in [b"charset", b"name", b"boundary"]]
        for value, field in itertools.product(values, [b"a:\xe9\n", b"a:=?a?q?b?=\n"]):
            with self.subTest(value=value, field=field):
                fields = field * (600_000 // len(field))
                self.check_is_quick(TOP + value + b"a" * 400_000 + b"\n" + fields + b"\n")

    def test_a_long_name_of_unencoded_bytes_and_pieces_of_encoded_words(self):
        for piece in [b"", b"=?", b"=?a?q?", b"=?a?q?b?=", b"=?utf-8?q?b?="]:
            with self.subTest(piece=piece):
                name = (piece + b"\xe9") * (900_000 // (len(piece) + 1))
                self.check_is_quick(TOP + b'Content-Type: a/b; name="' + name + b'"\n\n')

    def check_streams(self, body, attached_bytes):
        """With pasted files extracted, a letter takes hardly more memory than a tiny one."""
        tiny = [TOP, b"\nbegin 644 a\n#0V%T\nend\n\n"]
        max_mb = self.check(tiny, flags=["--pasted"], attached_bytes=3) + 4
        letter = [TOP, b"\n", *body, b"\n"]
        self.check(letter, max_mb=max_mb, flags=["--pasted"], attached_bytes=attached_bytes)

    def test_a_huge_pasted_file(self):
        lines = [(b"M" + b"86%A" * 15 + b"\n") * 1000] * 20_000
        self.check_streams([b"begin 644 scan.tif\n", *lines, b"`\nend\n"], 900_000_000)

    def test_a_huge_line_that_begins_like_a_pasted_file(self):
        self.check_streams([b"begin 644 ", *[b"a" * 100_000] * 9000, b"\n"], 0)

    def test_a_long_charset_and_many_pasted_files(self):
        content_type = b"Content-Type: text/plain; charset=" + b"a" * 900_000 + b"\n\n"
        self.check_is_quick(TOP + content_type + b"begin 644 \xe9\nend\n" * 100_000, ["--pasted"])

    def test_a_huge_deleted_letter(self):
        top = SEPARATOR.replace(b"amal", b"ali") + b"Message-ID: <1@x>\nFrom: ali@pearl.example\n"
        live, flags = top + b"\nKeep\n\n", ["--skip-deleted"]
        tiny = [live, top, b"X-Mozilla-Status: 0009\n\nGone\n\n", live]
        max_mb = self.check(tiny, flags=flags, messages=2, debris=1) + 4
        huge = [top, b"X-Status: D\n\n", *[b"Gone\n" * 100_000] * 1000, b"\n", live]
        self.check(huge, max_mb=max_mb, flags=flags, debris=1)

    def test_headers_full_of_marks_and_what_may_cancel_them(self):
        lines = [b"X-Status: D\n", b"X-Status: D\n \n x\n", b" \n", b"X-\n", b"a\nb:\n", b"a: bFrom \n"]
        for line, end in itertools.product(lines, [b"X-Status: D\n", b" x\n"]):
            with self.subTest(line=line, end=end):
                header = b"X-Status: D\n" * line.startswith(b" ") + line * (1_000_000 // len(line)) + end
                self.check_is_quick(TOP + header + b"\nGone\n\n", ["--skip-deleted"])

    def test_deep_nesting(self):
        self.check([TOP, MULTIPART * 100_000, b"\n", b"--other\n" * MB], incomplete=100_001)

    def test_an_endless_header_a_byte_at_a_time(self):
        self.check([TOP, b"X-A: b\n" * MB], chunk_size=1, incomplete=1)

    def test_a_body_with_no_blank_line_before_it(self):
        self.check([TOP, b"just words\n" * 90_000, b"\n"] * 10, messages=10, incomplete=10)


unittest.main()
