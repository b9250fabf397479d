#!/usr/bin/env python3
"""Checks the built program against Python's expat, a parser that shares none of our beliefs.

Each input is a sample with a few random edits. Both must accept it or both refuse it, and expat
must find the same content in the tidy form as in the input.
"""
import codecs
import os
import random
import re
import subprocess
import sys
from xml.parsers import expat

RUNS = int(sys.argv[1]) if len(sys.argv) > 1 else 2000

SAMPLE = """<!-- c --><?p d?>
<r xmlns="urn:a" xmlns:p='urn:b' xmlns:q="urn:c" x="1&#10;\t&amp;" p:x='"' q:x="é">\r
 <p:e xml:lang="en" xmlns:q="urn:b"><q:f/>t&lt;&#xE9;&#13;<![CDATA[<&]]></p:e>
 <e xmlns=""><?p?><!---->]]</e >
</r><!--e-->"""

PIECES = list("<>/&;#:='\"!?-[] \t\r\nxpqe1é\x01\x85\u2028") + [
    "", "]]>", "<e>", "</e>", "<e/>", "<!--", "-->", "xml", "xmlns", " xmlns:p=''", " x=''",
    " xmlns:q='urn:b'", " xmlns='urn:c'", "&#0;", "&#x20;", "&apos;", "<![CDATA[", "p:",
]

PROLOGS = [
    """<?xml version="1.0" encoding="UTF-8" standalone='yes'?>\n""",
    """<?xml version = '1.1' encoding='iso-8859-1' ?><!--c--><!DOCTYPE r>""",
    """<!DOCTYPE p:r PUBLIC "-//A//DTD b 1.0//EN" 'http://a/b.dtd' [ ] ><?p?>""",
    """<?xml version="1.0"?>\r\n<!DOCTYPE r SYSTEM "r.dtd">\r\n""",
]

PROLOG_PIECES = PIECES + list("{}%._08") + [
    " encoding='ascii'", " standalone='no'", " SYSTEM 'x'", "PUBLIC", "[]", "<!DOCTYPE r>",
    "<!---->", "<?p?>", "<!ENTITY e 'x'>", "<?xml version='1.0'?>",
]

ENCODINGS = {
    "utf-8": "UTF-8", "utf8": "UTF-8", "us-ascii": "US-ASCII", "ascii": "US-ASCII",
    "iso-8859-1": "ISO-8859-1", "latin1": "ISO-8859-1", "windows-1252": "cp1252", "cp1252": "cp1252",
}


class Refused(Exception):
    """Expat would read this, but the standard, README.md or NOTES.md says not to."""


def encoding_of(data):
    """Chooses as NOTES.md says. Expat still checks the declaration's syntax."""
    if data.startswith(codecs.BOM_UTF8):
        return "UTF-8"
    if data.startswith(codecs.BOM_UTF16):
        return "UTF-16"
    declared = re.match(rb"""<\?xml\s[^>]*?encoding\s*=\s*['"]([^'"]*)""", data)
    name = declared[1].decode("latin1").lower() if declared else "utf-8"
    if name not in ENCODINGS:
        raise Refused
    return ENCODINGS[name]


def content(data):
    """Returns what expat finds in a document, or None if it's to be refused."""
    events = []

    def add_text(text):
        if events[-1][0] == "text":
            text = events.pop()[1] + text
        events.append(("text", text))

    def check_declaration(version, _encoding, _standalone):
        if not re.fullmatch(r"1\.[0-9]+", version):
            raise Refused

    def check_doctype(name, _system_id, _public_id, has_brackets):
        # Namespaces in XML (rule 16) asks for a qualified name here, but expat lets p:1 through.
        if re.search(r":[-.0-9]", name):
            raise Refused
        if has_brackets and not re.match(rb"\[\s*\]", data[parser.CurrentByteIndex:]):
            raise Refused

    try:
        parser = expat.ParserCreate(encoding_of(data), namespace_separator="\x02")
        parser.XmlDeclHandler = check_declaration
        parser.StartDoctypeDeclHandler = check_doctype
        parser.StartElementHandler = lambda *parts: events.append(("start", *parts))
        parser.EndElementHandler = lambda name: events.append(("end", name))
        parser.CharacterDataHandler = add_text
        parser.CommentHandler = lambda text: events.append(("comment", text))
        parser.ProcessingInstructionHandler = lambda *parts: events.append(("instruction", parts))
        parser.Parse(data, True)
    except (expat.ExpatError, Refused):
        return None
    return events


def check(data):
    """Returns whether the document is well formed."""
    expected = content(data)
    run = subprocess.run([os.environ["PROGRAM"], "tidy"], input=data, capture_output=True)
    if expected is None:
        assert (run.returncode, run.stdout) == (2, b""), (data, run)
        assert re.fullmatch(rb"xmltidy: standard input:\d+:\d+: .+\n", run.stderr), (data, run)
    else:
        assert run.returncode == 0 and content(run.stdout) == expected, (data, run)
    return expected is not None


def edited(rng, text, pieces, count):
    for _ in range(count):
        at = rng.randrange(len(text) + 1)
        text = text[:at] + rng.choice(pieces) + text[at + rng.choice([0, 0, 1, 3]):]
    return text


def check_many(make):
    rng = random.Random(1)
    accepted = sum(check(make(rng).encode()) for _ in range(RUNS))
    assert RUNS / 10 < accepted < RUNS * 9 / 10, f"{accepted} of {RUNS} is too lopsided to show much"


def with_edited_prolog(rng):
    # Few prologs survive more than one edit.
    prolog = edited(rng, rng.choice(PROLOGS), PROLOG_PIECES, rng.choice([1, 1, 1, 2]))
    return rng.choice(["", "\ufeff"]) + prolog + "<r>é</r>"


for encoding in ["UTF-8", "UTF-16", "ISO-8859-1", "windows-1252"]:
    assert check(f"<?xml version='1.0' encoding='{encoding}'?>{SAMPLE}".encode(encoding))

for byte in range(0x80, 0x100):
    check(b"<?xml version='1.0' encoding='windows-1252'?><r>%c</r>" % byte)

for byte in range(0x80):
    check(b'<!DOCTYPE r PUBLIC "%c" ""><r/>' % byte)
    for name in [b"%c" % byte, b"a%c" % byte]:
        check(codecs.BOM_UTF8 + b"<?xml version='1.0' encoding='%s'?><r/>" % name)

check_many(lambda rng: edited(rng, SAMPLE, PIECES, rng.randint(1, 3)))
check_many(with_edited_prolog)
