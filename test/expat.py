#!/usr/bin/env python3
"""Checks the built program against Python's expat, a parser that shares none of our beliefs.

Each input is a sample with a few random edits. Both must accept it or both refuse it, and expat
must find the same content in the tidy form as in the input, with just the declarations it needs.
"""
import codecs
import os
import random
import re
import subprocess
import sys
from collections import namedtuple
from xml.parsers import expat
from xml.sax.saxutils import quoteattr

RUNS = int(sys.argv[1]) if len(sys.argv) > 1 else 2000

SAMPLE = """<!-- c --><?p d?>
<r xmlns="urn:a" xmlns:p='urn:b' xmlns:q="urn:c" x="1&#10;\t&amp;" p:x='"' q:x="é">\r
 <p:e xml:lang="en" xmlns:q="urn:b"><q:f/>t&lt;&#xE9;&#13;<![CDATA[<&]]></p:e>
 <e xmlns=""><?p?><!---->]]</e >
</r><!--e-->"""

PIECES = list("<>/&;#:='\"!?-[] \t\r\nxpqe1é\x01\x85\u2028") + [
    "", "]]>", "<e>", "</e>", "<e/>", "<!--", "-->", "xml", "xmlns", " xmlns:p=''", " x=''",
    " xmlns:q='urn:b'", " xmlns='urn:c'", "&#0;", "&#x20;", "&apos;", "<![CDATA[", "p:",
]

MARKED_SAMPLE = """<r xmlns:p="urn:a" xmlns:q="urn:b" t="p:x y xml:z" u="q:x">
 <e xmlns="urn:c" t=" x&#9;q:é "><e xmlns="" xmlns:q="urn:d" t="x q:x"/></e>
 <q:e xmlns:x="urn:e" p:u="x:p" u="x:p"><e p:u="x:p" t=""/></q:e>
 <e><p:e xmlns:x="urn:f"><e t="x:e"/><e t="x:q"/></p:e></e>
</r>"""

# Either of the first two namespaces in WISHES may be the default, until an edit rules that out.
WISHED_SAMPLE = """<p:r xmlns:p="urn:a" xmlns:q="urn:b" xmlns:x="urn:c" t="p:x q:x" xml:lang="en">
 <q:e u=""><e><x:e/></e><p:e t="x:e"/></q:e><x:e t="x xml:z" x:u=""><e/></x:e>
 <e/><q:e xmlns="urn:d"><e t="e p:e"/></q:e>
</p:r>"""

WISHES = [f"--prefix={wish}" for wish in ["=urn:a", "=urn:b", "ns=urn:c", "ns=urn:d"]]

# Expat writes a name as its namespace and its local name, with this between them.
SEPARATOR = "\x02"
XML = "http://www.w3.org/XML/1998/namespace"

MARKS = ["--names", "t", "--names", "{urn:b}e@{urn:a}u"]


def is_marked(element, attribute):
    return attribute == "t" or (element, attribute) == (f"urn:b{SEPARATOR}e", f"urn:a{SEPARATOR}u")


PROLOGS = [
    """<?xml version="1.0" encoding="UTF-8" standalone='yes'?>\n""",
    """<?xml version = '1.1' encoding='iso-8859-1' ?><!--c--><!DOCTYPE r>""",
    """<!DOCTYPE p:r PUBLIC "-//A//DTD b 1.0//EN" 'http://a/b.dtd' [ ] ><?p?>""",
    """<?xml version="1.0"?>\r\n<!DOCTYPE r SYSTEM "r.dtd">\r\n""",
    """<!DOCTYPE r [ <!-- ]> --> <?p ]>?> ]><!--c-->""",
]

PROLOG_PIECES = PIECES + list("{}%._08") + [
    " encoding='ascii'", " standalone='no'", " SYSTEM 'x'", "PUBLIC", "[]", "<!DOCTYPE r>",
    "<!---->", "<?p?>", "<!ENTITY e 'x'>", "<?xml version='1.0'?>", "%e;",
]

ENCODINGS = {
    "utf-8": "UTF-8", "utf8": "UTF-8", "us-ascii": "US-ASCII", "ascii": "US-ASCII",
    "iso-8859-1": "ISO-8859-1", "latin1": "ISO-8859-1",
    "windows-1252": "cp1252", "cp1252": "cp1252",
}

Document = namedtuple("Document", "content declarations users")


class Refused(Exception):
    """Expat would read this, but the standard, README.md or NOTES.md says not to."""


def encoding_of(data):
    """Chooses as NOTES.md says. Expat still checks the declaration's syntax."""
    if data.startswith(codecs.BOM_UTF8):
        return "UTF-8"
    if data.startswith(codecs.BOM_UTF16):
        return "UTF-16"
    declared = re.match(rb"""<\?xml\s[^>]*?encoding\s*=\s*['"]([^'"]*)""", data)
    name = declared[1].decode("latin1").lower() if declared else "utf-8"
    if name not in ENCODINGS:
        raise Refused
    return ENCODINGS[name]


def resolve(word, scope):
    """Expat knows nothing of names in values, so it's asked about an element with this name."""
    found = []
    parser = expat.ParserCreate(namespace_separator=SEPARATOR)
    parser.StartElementHandler = lambda name, _: found.append(name)
    declarations = "".join(
        f" xmlns{':' + prefix if prefix else ''}={quoteattr(namespace or '')}"
        for prefix, namespace in scope.items()
    )
    if re.search("[<>/]", word):
        raise Refused
    parser.Parse(f"<{word}{declarations}/>", True)
    return found[0]


def read(data):
    """Returns what expat finds in a document, or None if it's to be refused.

    That's its content, its declarations, and the elements that use each namespace. An element is
    given by its path: the indexes in the content of the starts around it, and then of its own.
    """
    events, declarations, users = [], [], {}
    path, scopes, pending = [], [{}], {}

    def start(name, attributes):
        path.append(len(events))
        scopes.append(scopes[-1] | pending)
        declarations.extend((prefix, namespace, path[:]) for prefix, namespace in pending.items())
        pending.clear()
        names = [name, *attributes]
        for attribute, value in attributes.items():
            if is_marked(name, attribute):
                words = re.findall(r"[^ \t\r\n]+", value)
                attributes[attribute] = [resolve(word, scopes[-1]) for word in words]
                names += attributes[attribute]
        for each in names:
            users.setdefault(each.rpartition(SEPARATOR)[0], []).append(path[:])
        events.append(("start", name, attributes))

    def end(name):
        path.pop()
        scopes.pop()
        events.append(("end", name))

    def add_text(text):
        if events[-1][0] == "text":
            text = events.pop()[1] + text
        events.append(("text", text))

    def check_declaration(version, _encoding, _standalone):
        if not re.fullmatch(r"1\.[0-9]+", version):
            raise Refused

    def check_inside_doctype(piece):
        if not piece.isspace() and not piece.startswith(("<!--", "<?")):
            raise Refused

    def read_outside_doctype():
        parser.DefaultHandlerExpand = None
        parser.CommentHandler = lambda text: events.append(("comment", text))
        parser.ProcessingInstructionHandler = lambda *parts: events.append(("instruction", parts))

    def check_doctype(name, _system_id, _public_id, _has_brackets):
        # Namespaces in XML (rule 16) asks for a qualified name here, but expat lets p:1 through.
        if re.search(r":[-.0-9]", name):
            raise Refused
        # The default handler gets each piece that has no handler of its own.
        parser.CommentHandler = parser.ProcessingInstructionHandler = None
        parser.DefaultHandlerExpand = check_inside_doctype

    try:
        parser = expat.ParserCreate(encoding_of(data), namespace_separator=SEPARATOR)
        parser.XmlDeclHandler = check_declaration
        parser.StartDoctypeDeclHandler = check_doctype
        parser.EndDoctypeDeclHandler = read_outside_doctype
        parser.StartNamespaceDeclHandler = pending.__setitem__
        parser.StartElementHandler = start
        parser.EndElementHandler = end
        parser.CharacterDataHandler = add_text
        read_outside_doctype()
        parser.Parse(data, True)
    except (expat.ExpatError, Refused):
        return None
    return Document(events, declarations, users)


def check_declarations(document, has_wishes):
    """Each namespace that's used is declared once, where its users' paths part. No other is."""
    homes = [
        (namespace, os.path.commonprefix(paths))
        for namespace, paths in document.users.items()
        if namespace not in ["", XML]
    ]
    declarations = document.declarations
    if has_wishes:
        declarations = [each for each in declarations if each[1] is not None]  # That's xmlns="".
    assert sorted(each[1:] for each in declarations) == sorted(homes), document
    prefixes = {each[0] for each in declarations}
    assert (has_wishes or None not in prefixes) and len(prefixes) == len(homes), document


def tidy(data, wishes):
    command = [os.environ["PROGRAM"], "tidy", *MARKS, *wishes]
    return subprocess.run(command, input=data, capture_output=True)


def check(data, wishes=()):
    """Returns whether the document is well formed."""
    expected = read(data)
    run = tidy(data, wishes)
    if expected is None:
        assert (run.returncode, run.stdout) == (2, b""), (data, run)
        assert re.fullmatch(rb"xmltidy: standard input:\d+:\d+: .+\n", run.stderr), (data, run)
        return False

    tidied = read(run.stdout)
    assert run.returncode == 0 and tidied and tidied.content == expected.content, (data, run)
    check_declarations(tidied, bool(wishes))
    assert tidy(run.stdout, wishes).stdout == run.stdout, (data, run)
    return True


def edited(rng, text, pieces, count):
    for _ in range(count):
        at = rng.randrange(len(text) + 1)
        text = text[:at] + rng.choice(pieces) + text[at + rng.choice([0, 0, 1, 3]):]
    return text


def check_many(make, wishes=()):
    rng = random.Random(1)
    accepted = sum(check(make(rng).encode(), wishes) for _ in range(RUNS))
    assert RUNS / 10 < accepted < RUNS * 9 / 10, f"{accepted} of {RUNS} is too lopsided"


def with_edited_prolog(rng):
    # Few prologs survive more than one edit.
    prolog = edited(rng, rng.choice(PROLOGS), PROLOG_PIECES, rng.choice([1, 1, 1, 2]))
    return rng.choice(["", "\ufeff"]) + prolog + "<r>é</r>"


for encoding in ["UTF-8", "UTF-16", "ISO-8859-1", "windows-1252"]:
    assert check(f"<?xml version='1.0' encoding='{encoding}'?>{SAMPLE}".encode(encoding))

for byte in range(0x80, 0x100):
    check(b"<?xml version='1.0' encoding='windows-1252'?><r>%c</r>" % byte)

for byte in range(0x80):
    check(b'<!DOCTYPE r PUBLIC "%c" ""><r/>' % byte)
    for name in [b"%c" % byte, b"a%c" % byte]:
        check(codecs.BOM_UTF8 + b"<?xml version='1.0' encoding='%s'?><r/>" % name)

check_many(lambda rng: edited(rng, SAMPLE, PIECES, rng.randint(1, 3)))
check_many(lambda rng: edited(rng, MARKED_SAMPLE, PIECES, rng.randint(1, 2)))
check_many(with_edited_prolog)
check_many(lambda rng: edited(rng, WISHED_SAMPLE, PIECES + ["q:"] * 9, rng.randint(1, 2)), WISHES)
