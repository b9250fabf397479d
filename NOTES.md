# Notes

## Open questions
- **What should `-p =ADDRESS` do where a default namespace can't say the same thing?** An attribute
  in that namespace needs a prefix, and a name in no namespace can't be written under a default.
  `tidy` writes `xmlns=""` where that's enough. Otherwise rules 1, 3 and 4 win: the namespace keeps
  a prefix in the whole document, with a warning. The alternatives are to refuse the document, or
  to loosen rule 3 and declare the namespace more than once.
- **What if I ask for one prefix for two namespaces, and a document uses both?** Rule 3 wins: the
  address that sorts first gets it, and the other gets a number and a warning. Of several that ask
  to be the default, it's the first that can be. It isn't an error, since a folder may need
  `-p =…Invoice-2 -p =…CreditNote-2`. The alternative is to let the last option win.

## Rules that must always hold
1. Tidying never changes what my document says. Every element and attribute keeps its namespace
   and local name, and every value and text keeps its characters. The only exceptions are those
   that I ask for: `-i` drops or adds blank text in containers, and `-c` drops comments.
2. Documents that differ only in prefixes, attribute order, escaping or what the options ignore come
   out as identical bytes, and tidying those bytes again with the same options changes nothing.
3. Each namespace has one prefix, which no other namespace has. It's declared where it's needed,
   and no unused declaration is left. The default namespace's prefix is the empty one.
4. A name in an attribute value that I marked still names the same thing afterward.
5. Two files are called the same only if they say the same thing, apart from what the options
   ignore. Otherwise I'm shown the first place where they don't, by its line and column in the file
   that I gave.
6. A broken document is refused with the place of its mistake, and none of it is printed.
7. `diff` never exits with 0 when a prefix that an unmarked value or a text seems to use is declared
   there with a different address in each file. It does for a document against a copy of itself.
8. For two accepted documents and the same options, `diff` exits with 1 exactly when their tidy
   forms differ.

## Other rules that a user would notice
- An address is split into words at each ASCII character that isn't a letter. Each is put in lower
  case and cut to twelve bytes, and is telling if that leaves three or more ASCII letters and
  nothing else. So `bücher` isn't. Nor are words such as `http`, `com` and `schema`, customary
  prefixes, or words that start with `xml`. An address with none gets `ns`.
- If several namespaces want the same prefix, the address that sorts first gets it, and the others
  add 2, 3 and so on. But one that I asked for with `--prefix` comes before any other, even a
  customary one, and no number makes a prefix that was given that way.
- `--prefix` for an address that the document doesn't use doesn't reserve the prefix.
- A namespace that can't be the default gets the word in its address, after all the others have
  theirs.
- `xmlns=""` goes on each outermost element, under the default's declaration, whose own name or
  marked value has a name in no namespace. It comes before the other declarations.
- XML's own namespace is always `xml`. Asking for another prefix gets a warning if it's used.
- A badly written `--prefix` is an error even if a later one gives the same address.
- Addresses are compared character by character, so `http://a/` and `HTTP://a` are two namespaces.
- So are names, values and text. An `é` differs from an `e` with a combining accent, though they
  look alike in a report.
- Declarations come before attributes, in order of address. `xml` is never declared.
- An empty element is written `<a/>`. Outside the root, white space is dropped, and each comment or
  instruction gets its own line.
- In a marked value, one space separates the names, and their order matters. A word that isn't a
  name, or whose prefix isn't declared, is an error. A mark that matches nothing isn't.
- A byte-order mark overrules the declared encoding, and so does a first `<` in UTF-16. The
  declared name still has to be well formed. With none of these, the file is UTF-8.
- Comments and instructions between a DOCTYPE's brackets are dropped with it, and aren't compared.
- A document that says it's XML 1.1 is read as 1.0, as XML 1.0 directs.
- `diff` reads both files to the end, so a broken one is an error even if they differ earlier.
- `diff` gives the line and column where the tag or text starts, and quotes up to 60 characters
  around the difference. Its path has local names, and `[2]` is the second sibling of that name.
  If several attributes differ, it reports the first in sorted order. Of a list of names, it shows
  the first that differs and up to two on each side.
- `can't tell` gives the same kind of place. In one tag it's about the first attribute in sorted
  order, and in one value or text the first prefix.
- A value counts for `diff` if it's a list of prefixes in either file, even though the other leaves
  some of its words undeclared.
- An unmarked `xsi:type` has no prefix if it has no colon. `xmlns=""` is the same as no default.
- An unmarked `xsi:type="p"`, where `p` is a declared prefix, gets the warning that advises
  `--names`. `diff` takes it as a use of both the default namespace and `p`.
- An unmarked `xml:space` has to be exactly `preserve` or `default`, with no space around it. A
  marked one counts if it's one name with that local part, in any namespace.
- `diff -i` doesn't look past words in an element that has `xml:space="preserve"`, so a report can
  show the indentation of an `xml:space="default"` element that comes before them.
- If an element is a container in one file and holds words in the other, `diff -i` ignores its blank
  texts in both, even if it has no child element where it holds the words.
- A badly written `--keep-space` name is an error even without `-i`.
- A report spells out a character that's invisible or looks like a space, as in `\u{00a0}`. Control
  characters in a file's name are escaped too.
- Warnings go to standard error and don't change the exit code. Each file gets at most one for each
  attribute name, and one for all of its text. An address in a warning is cut to 500 characters.
  `tidy` adds one for each `--prefix` that it can't follow, which repeats that option in full.
