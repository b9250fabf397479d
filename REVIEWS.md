# Reviews

## 2027-01-07, at 9c800c8

Two small bugs, both with rare characters. Nothing else broke a rule in SPEC.md, README.md or
NOTES.md.

### What I tried
- 10,000 random pairs of documents, with random spellings, encodings and mixes of `-n`, `-i`, `-c`,
  `-k` and clashing `-p`, against a new model that reads with Expat. Meanings were kept, tidying
  twice changed nothing, and `diff` agreed with the model and the tidy forms.
- 1,668 real SVG and XML files. 14 were refused for their DOCTYPEs, and the rest came through.
- Ways to write `-p` (joined, before the command, with commas, spaces or `=` in the address), broken
  references, comments and declarations, the places of mistakes, pipes, and full or closed output.
- 100 MB of rows (6 to 10 s), 1.2 GB of text (18 s), 500,000 namespaces, 300,000 nested
  declarations, 2,000 `-p` options, and long runs of `:`, `]`, `-` and `?`. None was slow.

### Bugs
1. **A report doesn't spell out U+2800, the blank Braille pattern, which looks like a space.**
   - Input: `diff l r`, where l is `<a>x&#x2800;y</a>` and r is `<a>x y</a>`.
   - Right: the left side is `text "x\u{2800}y"`. NOTES.md says that a report spells out a character
     that's invisible or looks like a space, and it does for U+2003, U+3000 and U+3164.
   - Seen: it prints the character itself, so the two sides look the same. The exit code, 1, and
     the places are right.
2. **`-p`, `-n` and `-k` miss an address that has the private-use character U+10FE80.** Few users
   will ever have one.
   - Input: `<a xmlns="urn:&#x10FE80;"/>` with `tidy -p $'q=urn:\xf4\x8f\xba\x80'` in bash.
   - Right: `<q:a xmlns:q=…/>`, as for U+10FE7F. README.md says that the address is taken exactly
     as it's written.
   - Seen: `<ns:a xmlns:ns=…/>`, with no warning and exit code 0. With such an address, `-k` doesn't
     keep the element's spaces, and `-n` doesn't rewrite the value. The warning then advises
     `--names {urn:\x{80}}t`, which isn't the document's address.

### Known gaps, for the owner to decide
README.md or NOTES.md names each of these, and each could hurt a user. The worst is first.
1. **A name with no prefix in an unmarked value changes its meaning, with no warning.** In
   `<schema xmlns="http://www.w3.org/2001/XMLSchema"><element name="a" type="string"/></schema>`,
   `tidy` removes the default, so the schema no longer names XML Schema's `string`. `-p =ADDRESS`
   can do the reverse to a name in no namespace. `diff` exits with 0 for two schemas whose
   `type="T"` is under different defaults. Should XML Schema's own `type`, `base` and `ref` get a
   warning, as `xsi:type` does?
2. **A prefix in a list with any other word loses its declaration, with no warning.** XSLT's
   `exclude-result-prefixes="f #default"` does. For `v="p,q"`, `diff` exits with 0 though `p` has a
   different address in each file.
3. **`-i` can split a word, with no warning.** `<p><b>un</b><i>real</i></p>` gets a line break
   between the two, and `diff -i` calls it the same as "un real". `-k p` silently doesn't help if
   `p` is in a namespace, as in XHTML.
4. **Some documents can't be tidied without breaking them.** A SOAP fault's
   `<faultcode>s:Client</faultcode>` and Office's `mc:Ignorable="w14"` lose their declarations.
   There's a warning, but the exit code is 0. `diff` exits with 0, with a warning, if one file
   declares the prefix and the other doesn't, so it doesn't show the damage.
5. **Marking an XSLT name changes it.** XSLT doesn't put a name in the default namespace, but with
   `-n xsl:template@name` and an XHTML default, `name="main"` becomes `name="xhtml:main"`.
6. **`-p =ADDRESS` fails on a plain wrapper.** `<r><a xmlns="urn:a"/><a xmlns="urn:a"/></r>` comes
   out with `ns:a` and a warning. This is NOTES.md's first open question.
7. **A DOCTYPE is dropped or refused.** Files that point to different DTDs are called the same,
   with a warning, and one with declarations of its own can't be read at all.
8. **`tidy -i` can take over 100 times the file's size in memory.** 20 MB of empty elements,
   40 deep, took 2.3 GB.
