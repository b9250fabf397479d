#!/usr/bin/env python3
"""Checks the built program against Python's expat, a parser that shares none of our beliefs.

Each input is a sample with a few random edits. Both must accept it or both refuse it, and expat
must find the same content in the tidy form as in the input.
"""
import os
import random
import subprocess
import sys
from xml.parsers import expat

RUNS = int(sys.argv[1]) if len(sys.argv) > 1 else 2000

SAMPLE = """<!-- c --><?p d?>
<r xmlns="urn:a" xmlns:p='urn:b' xmlns:q="urn:c" x="1&#10;\t&amp;" p:x='"' q:x="é">\r
 <p:e xml:lang="en" xmlns:q="urn:b"><q:f/>t&lt;&#xE9;&#13;<![CDATA[<&]]></p:e>
 <e xmlns=""><?p?><!---->]]</e >
</r><!--e-->"""

PIECES = list("<>/&;#:='\"!?-[] \t\r\nxpqe1é\x01\x85\u2028") + [
    "", "]]>", "<e>", "</e>", "<e/>", "<!--", "-->", "xml", "xmlns", " xmlns:p=''", " x=''",
    " xmlns:q='urn:b'", " xmlns='urn:c'", "&#0;", "&#x20;", "&apos;", "<![CDATA[", "p:",
]


def content(data):
    """Returns what expat finds in a document, or None if it refuses it."""
    events = []

    def add_text(text):
        if events[-1][0] == "text":
            text = events.pop()[1] + text
        events.append(("text", text))

    parser = expat.ParserCreate(namespace_separator="\x02")
    parser.StartElementHandler = lambda name, attributes: events.append(("start", name, attributes))
    parser.EndElementHandler = lambda name: events.append(("end", name))
    parser.CharacterDataHandler = add_text
    parser.CommentHandler = lambda text: events.append(("comment", text))
    parser.ProcessingInstructionHandler = lambda *parts: events.append(("instruction", parts))
    try:
        parser.Parse(data, True)
    except expat.ExpatError:
        return None
    return events


def check(data):
    """Returns whether the document is well formed."""
    expected = content(data)
    run = subprocess.run([os.environ["PROGRAM"], "tidy"], input=data, capture_output=True)
    if expected is None:
        assert (run.returncode, run.stdout) == (2, b""), (data, run)
    else:
        assert run.returncode == 0 and content(run.stdout) == expected, (data, run)
    return expected is not None


def edited(rng):
    text = SAMPLE
    for _ in range(rng.randint(1, 3)):
        at = rng.randrange(len(text) + 1)
        text = text[:at] + rng.choice(PIECES) + text[at + rng.choice([0, 0, 1, 3]):]
    return text


for encoding in ["UTF-8", "UTF-16", "ISO-8859-1", "windows-1252"]:
    assert check(f"<?xml version='1.0' encoding='{encoding}'?>{SAMPLE}".encode(encoding))

for byte in range(0x80, 0x100):
    check(b"<?xml version='1.0' encoding='windows-1252'?><r>%c</r>" % byte)

rng = random.Random(1)
accepted = sum(check(edited(rng).encode()) for _ in range(RUNS))
assert RUNS / 10 < accepted < RUNS * 9 / 10, f"{accepted} of {RUNS} is too lopsided to show much"
