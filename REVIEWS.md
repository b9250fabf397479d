# Reviews

## 2027-01-07, at 9c800c8

Two small bugs, both with rare characters. Nothing else broke a rule in SPEC.md, README.md or
NOTES.md.

### What I tried
- 10,000 random pairs of documents, with random spellings, encodings and mixes of `-n`, `-i`, `-c`,
  `-k` and clashing `-p`, against a new model that reads with Expat. Meanings were kept, tidying
  twice changed nothing, and `diff` agreed with the model and the tidy forms.
- 1,668 real SVG and XML files. 14 were refused for their DOCTYPEs, and the rest came through.
- Ways to write `-p` (joined, before the command, with commas, spaces or `=` in the address), broken
  references, comments and declarations, the places of mistakes, pipes, and full or closed output.
- 100 MB of rows (6 to 10 s), 1.2 GB of text (18 s), 500,000 namespaces, 300,000 nested
  declarations, 2,000 `-p` options, and long runs of `:`, `]`, `-` and `?`. None was slow.

### Bugs
1. **A report doesn't spell out U+2800, the blank Braille pattern, which looks like a space.**
   - Input: `diff l r`, where l is `<a>x&#x2800;y</a>` and r is `<a>x y</a>`.
   - Right: the left side is `text "x\u{2800}y"`. NOTES.md says that a report spells out a character
     that's invisible or looks like a space, and it does for U+2003, U+3000 and U+3164.
   - Seen: it prints the character itself, so the two sides look the same. The exit code, 1, and
     the places are right.
2. **`-p`, `-n` and `-k` miss an address that has the private-use character U+10FE80.** Few users
   will ever have one.
   - Input: `<a xmlns="urn:&#x10FE80;"/>` with `tidy -p $'q=urn:\xf4\x8f\xba\x80'` in bash.
   - Right: `<q:a xmlns:q=…/>`, as for U+10FE7F. README.md says that the address is taken exactly
     as it's written.
   - Seen: `<ns:a xmlns:ns=…/>`, with no warning and exit code 0. With such an address, `-k` doesn't
     keep the element's spaces, and `-n` doesn't rewrite the value. The warning then advises
     `--names {urn:\x{80}}t`, which isn't the document's address.

### Known gaps, for the owner to decide
README.md or NOTES.md names each of these, and each could hurt a user. The worst is first.
1. **A name with no prefix in an unmarked value changes its meaning, with no warning.** In
   `<schema xmlns="http://www.w3.org/2001/XMLSchema"><element name="a" type="string"/></schema>`,
   `tidy` removes the default, so the schema no longer names XML Schema's `string`. `-p =ADDRESS`
   can do the reverse to a name in no namespace. `diff` exits with 0 for two schemas whose
   `type="T"` is under different defaults. Should XML Schema's own `type`, `base` and `ref` get a
   warning, as `xsi:type` does?
2. **A prefix in a list with any other word loses its declaration, with no warning.** XSLT's
   `exclude-result-prefixes="f #default"` does. For `v="p,q"`, `diff` exits with 0 though `p` has a
   different address in each file.
3. **`-i` can split a word, with no warning.** `<p><b>un</b><i>real</i></p>` gets a line break
   between the two, and `diff -i` calls it the same as "un real". `-k p` silently doesn't help if
   `p` is in a namespace, as in XHTML.
4. **Some documents can't be tidied without breaking them.** A SOAP fault's
   `<faultcode>s:Client</faultcode>` and Office's `mc:Ignorable="w14"` lose their declarations.
   There's a warning, but the exit code is 0. `diff` exits with 0, with a warning, if one file
   declares the prefix and the other doesn't, so it doesn't show the damage.
5. **Marking an XSLT name changes it.** XSLT doesn't put a name in the default namespace, but with
   `-n xsl:template@name` and an XHTML default, `name="main"` becomes `name="xhtml:main"`.
6. **`-p =ADDRESS` fails on a plain wrapper.** `<r><a xmlns="urn:a"/><a xmlns="urn:a"/></r>` comes
   out with `ns:a` and a warning. This is NOTES.md's first open question.
7. **A DOCTYPE is dropped or refused.** Files that point to different DTDs are called the same,
   with a warning, and one with declarations of its own can't be read at all.
8. **`tidy -i` can take over 100 times the file's size in memory.** 20 MB of empty elements,
   40 deep, took 2.3 GB.

## 2027-01-07, second review, at 4095e4e

Two more small bugs. Neither loses data or gives a wrong verdict. The code hasn't changed since the
review above, so its bugs and gaps still stand.

### What I tried
- The whole text of `diff`'s report (path, excerpts, lines and columns) against a model that takes
  its places from Expat, for 15,000 random pairs in UTF-8 and UTF-16, with LF, CR and CRLF. All
  matched, but for 78 of the 3,000 that could have empty CDATA sections. See bug 1.
- A document cut short at every byte, in four encodings. Each cut was refused, with a place.
- Documents inside documents, six deep, by escapes and by CDATA, and two documents in one file.
- Links, link loops, odd file names, the program piped into itself, slow and non-blocking pipes,
  closed streams, signals, and limits on memory and on the output's size.
- Unicode spaces in marked values, huge or padded character numbers, and options that are split
  around the command.
- 2.2 GB of text (20 s), a mistake at column 4,400,000,004, and 2.5 million uses of the longest
  address (2 s).

### Bugs
1. **`diff` gives the wrong column just after an empty CDATA section,** for an end tag, a comment or
   an instruction. Exports often write an empty field that way.
   - Input: `diff l r`, where l is `<a><![CDATA[]]></a>` and r is `<a>x</a>`.
   - Right: `l:1:16: the end of the element`. NOTES.md says that the column is where the tag starts,
     and a start tag in the same place does get 16.
   - Seen: `l:1:4`, which is the CDATA section. So it is for `<a><![CDATA[]]><!--x--></a>` and
     `<a><![CDATA[]]><?p x?></a>`. The line and the exit code are right.
2. **Running out of memory exits with 102, not 2.**
   - Input: `ulimit -v 400000`, and then `diff f f`, where f is `<r>`, 3,000,000 copies of
     `<e a="1">x</e>`, and `</r>` (42 MB).
   - Right: README.md says that the exit code is 2 "for any other trouble".
   - Seen: "The program ran out of memory", a stack trace, and 102. A script that only tests for 1
     and 2 would miss it. That's Stet's own code for this, so it may be README.md that should change.

### More known gaps, for the owner to decide
README.md or NOTES.md gives the rule behind each of these. The worst is first.
1. **An unmarked prefix can get another namespace, and not just lose its declaration.** `tidy` turns
   `<o:a xmlns:o="urn:shop:1" xmlns:shop="urn:shop:2" v="shop:T"/>` into
   `<shop:a xmlns:shop="urn:shop:1" v="shop:T"/>`, so `v` now names version 1's `T`, and a later
   reader finds nothing wrong. So does `xsi:type`. There's the usual warning, and the exit code is 0.
2. **The guess misses a prefix before a digit, or straight after a word.** For `v="p:123"`, and for
   the text `参见p:Item` in a language without spaces, `diff` exits with 0 and no warning, though `p`
   has a different address in each file.
3. **`diff -i` still reports indentation in an element that holds only a comment,** even with `-c`.
   `<deps>`, `<!-- none -->` and `</deps>` on three lines differ if one file is indented by tabs and
   the other by spaces. If one file adds a child after the comment, the report shows the
   indentation and not the child.
4. **XML 1.1's line ending U+0085 becomes an ordinary character, with no warning.** In a 1.1
   document, `diff` calls it the same as `&#x85;`, and `tidy` writes it under `version="1.0"`.
