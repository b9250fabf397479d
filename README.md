# xmltidy

Rewrites XML into one stable form. Documents that differ only in prefixes, attribute order or
escaping come out as identical bytes. It can also report the first real difference between two
files.

`stet build` writes the program to tmp/main. Put that on your PATH as `xmltidy`.

    $ xmltidy tidy --names xsi:type examples/ours.xml
    <?xml version="1.0" encoding="UTF-8"?>
    <shop:order xmlns:shop="urn:acme:shop">
      <shop:item xmlns:xsi="http://www.w3.org/2001/XMLSchema-instance" xmlns:tax="urn:acme:tax" sku="N-7" xsi:type="tax:Taxed" tax:rate="20">Nuts &amp; bolts</shop:item>
    </shop:order>

    $ xmltidy diff --names xsi:type examples/ours.xml examples/theirs.xml
    /order/item: the attribute {urn:acme:tax}rate differs
      examples/ours.xml:3:3: "20"
      examples/theirs.xml:2:3: "21"

`-` is standard input, which `tidy` also reads if it's given no file. The exit code is 0 for
success, 1 if `diff` finds a difference, and 2 for a broken document or any other trouble.

Input is XML 1.0 in UTF-8, UTF-16, US-ASCII, ISO-8859-1 or windows-1252. A DOCTYPE is dropped with
a warning, or refused if it has declarations of its own. Documents are held in memory: tidying
100 MB of small elements takes about 3 seconds and 1.3 GB, and comparing two such files 2.1 GB.

## The stable form

- A prefix comes from its namespace's address: a customary one such as `xsi` or `soap`, or else the
  address's last telling word. There's never a default namespace.
- Each namespace is declared once, on the innermost element that holds all its uses. Unused
  declarations are removed.
- Attributes are sorted by namespace and then by local name.
- The output is UTF-8, with double quotes, the escapes of Canonical XML and no CDATA sections.
- Text, indentation, comments and processing instructions are kept, and `diff` compares them.

## Names in attribute values

A value such as `type="t:Taxed"` depends on a declaration, but only you know that it's a name. Mark
the attribute with `--names` (or `-n`), which can be repeated. Its value is then read as a list of
names, which are resolved, rewritten and compared like any others. A name with no prefix is in the
default namespace, as in XML Schema.

| Mark                   | Covers                                                        |
|------------------------|---------------------------------------------------------------|
| `ref`                  | the attribute `ref`, in no namespace, on every element        |
| `'{urn:acme:tax}kind'` | the attribute `kind` in that namespace                        |
| `xsi:type`             | the same by a customary prefix, whatever the document uses    |
| `xs:element@type`      | `type` on just that element, which is written in the same way |

The customary prefixes are `xml`, `xs`, `xsi`, `xsl`, `ds`, `dc`, `rdf`, `soap` and `soap12`.

**Unmarked values and text are never rewritten,** so a name there loses its declaration. You get a
warning if one seems to use a declared prefix, and for any unmarked `xsi:type`. Other names with no
prefix look like plain words, and get no warning.

## How it's checked

Proved:
- `diff` has a report exactly when the two documents, as they were read, differ. It picks the first
  node that does.
- Looking up a prefix gives the innermost of the declarations in force.
- Each namespace that a prefix is chosen for gets one that no other has.
- Sorting an element's attributes loses and changes none, and its result doesn't depend on their
  order. It only refuses them if a name is repeated.
- An escaped text or value stands for just the characters that it was made from, and can't be taken
  for markup.

Checked on every run: before `tidy` prints anything, it reads its own output back, and stops unless
that has the same names, values and text as it read from the input.

Only tested: decoding and parsing, where declarations begin and end, which attributes a mark
covers, where declarations are put, the wording and places in reports, the warnings, and that the
whole output is identical for equivalent documents. The tests compare with a plain model on random
spellings of random trees, and with expat on randomly edited documents.
