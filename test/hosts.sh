#!/bin/sh
# Builds the library for C, and runs the tests that call it from there.
set -eu

stet build --lib c mailsplit.stet -o dist/c

compile() {
  cc -O2 -Wall -Wextra -Werror -iquote dist/c "$@" dist/c/mailsplit_rt.c dist/c/libmailsplit.a -pthread
}

compile hosts/c/api_test.c -o dist/api_test
dist/api_test

compile hosts/c/importer.c -o dist/importer
python3 -B hosts/c/importer_test.py

compile hosts/c/count.c -o dist/count
python3 -B hosts/c/size_test.py
