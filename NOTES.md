# Notes

## Open questions
- **Does `xml:space` still count if `--names` marks it?** Its value is then a name, so `preserve`
  under a default namespace is the same as `p:preserve`, and both have to tidy alike. It counts if
  it's one name whose local part is `preserve` or `default`. The alternative is to count only a
  name in no namespace, which would drop white space that the document asked to keep.
- **Should `diff -i` look past words in an element that has `xml:space="preserve"`?** It doesn't,
  since that element is a container in neither file. So if only one file has words there, the
  report can show the indentation of an `xml:space="default"` element that comes before them.

## Rules that must always hold
1. Tidying never changes what my document says. Every element and attribute keeps its namespace
   and local name, and every value and text keeps its characters. The only exceptions are those
   that I ask for: `-i` drops or adds blank text in containers, and `-c` drops comments.
2. Documents that differ only in prefixes, attribute order, escaping or what the options ignore come
   out as identical bytes, and tidying those bytes again with the same options changes nothing.
3. Each namespace has one prefix, which no other namespace has. It's declared where it's needed,
   and no unused declaration is left.
4. A name in an attribute value that I marked still names the same thing afterward.
5. Two files are called the same only if they say the same thing, apart from what the options
   ignore. Otherwise I'm shown the first place where they don't, by its line and column in the file
   that I gave.
6. A broken document is refused with the place of its mistake, and none of it is printed.
7. `diff` never exits with 0 when a prefix that an unmarked value or a text seems to use is declared
   there with a different address in each file. It does for a document against a copy of itself.
8. For two accepted documents and the same options, `diff` exits with 1 exactly when their tidy
   forms differ.

## Other rules that a user would notice
- An address is split into words at each ASCII character that isn't a letter. Each is put in lower
  case and cut to twelve bytes, and is telling if that leaves three or more ASCII letters and
  nothing else. So `bücher` isn't. Nor are words such as `http`, `com` and `schema`, customary
  prefixes, or words that start with `xml`. An address with none gets `ns`.
- If several namespaces want the same prefix, the address that sorts first gets it, and the others
  add 2, 3 and so on.
- Addresses are compared character by character, so `http://a/` and `HTTP://a` are two namespaces.
- So are names, values and text. An `é` differs from an `e` with a combining accent, though they
  look alike in a report.
- Declarations come before attributes, in order of address. `xml` is never declared.
- An empty element is written `<a/>`. Outside the root, white space is dropped, and each comment or
  instruction gets its own line.
- In a marked value, one space separates the names, and their order matters. A word that isn't a
  name, or whose prefix isn't declared, is an error. A mark that matches nothing isn't.
- A byte-order mark overrules the declared encoding, and so does a first `<` in UTF-16. The
  declared name still has to be well formed. With none of these, the file is UTF-8.
- Comments and instructions between a DOCTYPE's brackets are dropped with it, and aren't compared.
- A document that says it's XML 1.1 is read as 1.0, as XML 1.0 directs.
- `diff` reads both files to the end, so a broken one is an error even if they differ earlier.
- `diff` gives the line and column where the tag or text starts, and quotes up to 60 characters
  around the difference. Its path has local names, and `[2]` is the second sibling of that name.
  If several attributes differ, it reports the first in sorted order. Of a list of names, it shows
  the first that differs and up to two on each side.
- `can't tell` gives the same kind of place. In one tag it's about the first attribute in sorted
  order, and in one value or text the first prefix.
- A value counts for `diff` if it's a list of prefixes in either file, even though the other leaves
  some of its words undeclared.
- An unmarked `xsi:type` has no prefix if it has no colon. `xmlns=""` is the same as no default.
- An unmarked `xsi:type="p"`, where `p` is a declared prefix, gets the warning that advises
  `--names`. `diff` takes it as a use of both the default namespace and `p`.
- An unmarked `xml:space` has to be exactly `preserve` or `default`, with no space around it.
- If an element is a container in one file and holds words in the other, `diff -i` ignores its blank
  texts in both, even if it has no child element where it holds the words.
- A badly written `--keep-space` name is an error even without `-i`.
- A report spells out a character that's invisible or looks like a space, as in `\u{00a0}`. Control
  characters in a file's name are escaped too.
- Warnings go to standard error and don't change the exit code. Each file gets at most one for each
  attribute name, and one for all of its text. An address in a warning is cut to 500 characters.
