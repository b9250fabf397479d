# xmltidy

Rewrites XML into one stable form. Documents that differ only in prefixes, attribute order or
escaping come out as identical bytes. It can also report the first real difference between two
files.

`stet build` writes the program to tmp/main. Put that on your PATH as `xmltidy`.

    $ xmltidy tidy --names xsi:type examples/ours.xml
    <?xml version="1.0" encoding="UTF-8"?>
    <shop:order xmlns:shop="urn:acme:shop">
      <shop:item xmlns:xsi="http://www.w3.org/2001/XMLSchema-instance" xmlns:tax="urn:acme:tax" sku="N-7" xsi:type="tax:Taxed" tax:rate="20">Nuts &amp; bolts</shop:item>
    </shop:order>

    $ xmltidy diff --names xsi:type examples/ours.xml examples/theirs.xml
    /order/item: the attribute {urn:acme:tax}rate differs
      examples/ours.xml:3:3: "20"
      examples/theirs.xml:2:3: "21"

`-` is standard input, which `tidy` also reads if it's given no file. The exit code is 0 for
success, 1 if `diff` finds a difference, and 2 if it can't tell, for a broken document or for any
other trouble.

Input is XML 1.0 in UTF-8, UTF-16, US-ASCII, ISO-8859-1 or windows-1252. A DOCTYPE is dropped with
a warning, or refused if it has declarations of its own. No DTD is read, and pointing to different
ones is no difference.

A namespace's address can have up to 2000 characters, counted after unescaping. Both commands refuse
a document that declares a longer one, even if it's unused. Documents are held in memory: tidying
100 MB of small elements takes about 4 seconds and 1.5 GB, and comparing two such files 2.7 GB.
`tidy -i` also holds the lines that it adds, which took 12 GB for 100 MB of empty elements, 40 deep.

## The stable form

- A prefix comes from its namespace's address: a customary one such as `xsi` or `soap`, or else the
  address's last telling word. There's no default namespace. `--prefix` can change both.
- Each namespace is declared once, on the innermost element that holds all its uses. Unused
  declarations are removed.
- Attributes are sorted by namespace and then by local name.
- The output is UTF-8, with double quotes, the escapes of Canonical XML and no CDATA sections.
- Text, indentation, comments and processing instructions are kept, and `diff` compares them,
  unless you give the options below.

## Choosing a prefix

**`--prefix PREFIX=ADDRESS`** (or `-p`) has `tidy` use that prefix for that namespace, even in place
of a customary one. With nothing before the `=`, it makes the namespace the default one, so that its
elements and its names in marked values go without a prefix.

    $ xmltidy tidy --names xsi:type -p =urn:acme:shop -p t=urn:acme:tax examples/ours.xml
    <?xml version="1.0" encoding="UTF-8"?>
    <order xmlns="urn:acme:shop">
      <item xmlns:xsi="http://www.w3.org/2001/XMLSchema-instance" xmlns:t="urn:acme:tax" sku="N-7" xsi:type="t:Taxed" t:rate="20">Nuts &amp; bolts</item>
    </order>

It can be repeated, and if an address is given twice, the last one counts. The address is all that
follows the first `=`, exactly as it's written. One that the document doesn't use has no effect. A
prefix has to be an XML name with no colon, and can't start with `xml` in any mix of cases.

Only the spelling changes: declarations and attributes keep their places and their order. A
namespace that you've named doesn't compete for the word in its address, and one that wanted your
prefix adds a number. `--names` and `--keep-space` don't know your prefixes. `diff` refuses a badly
written `--prefix`, and otherwise ignores it.

Under a default, an element gets `xmlns=""` if it, or a name in its marked values, is in no
namespace. An unmarked value isn't looked at, so mark an `xsi:type="T"` to keep what it names.

**In these cases a namespace gets another prefix than you asked for,** with a warning:
- It can't be the default, because an attribute is in it, or because it's used on or inside an
  element that would need `xmlns=""`. That includes the element where it's declared. It then gets
  the word in its address, in the whole document.
- You asked for the same prefix for two namespaces, and the document uses both. The address that
  sorts first gets it, and the other adds a number. Likewise, only one can be the default.
- It's XML's own namespace, which is always `xml`.

## Ignoring comments and indentation

These options are for both commands. A line and column are still those in the file that you gave.

**`--ignore-comments`** (or `-c`) drops every comment, before anything else is decided. The texts on
each side of one become one text, which starts where its first part does. Instructions stay, and a
mistake in a comment is still refused.

**`--ignore-indent`** (or `-i`) ignores the blank texts in containers. A text is *blank* if it has
only spaces, tabs, line feeds and carriage returns. Any other is *words*, even a no-break space. An
element is a *container* if it has a child element, unless:
- it, or an element around it, directly holds words;
- it, or an element around it, is named by `--keep-space`; or
- the nearest `xml:space` on it or around it is `preserve`. Only `preserve` and `default` count.

Any other element keeps its own texts exactly, so `<sep> </sep>` still differs from `<sep/>`.

`tidy -i` starts a new line for each of a container's children, and for its end tag. It indents by
two spaces a level, up to 80 spaces.

`diff -i` compares what's left once containers' blank texts are dropped. If an element is a
container in one file and holds words in the other, it's compared as a container in both, so the
report shows the words, or a real difference before them.

**`-i` can't tell every sentence from a container.** Nothing in the file says that the space in
`<p><b>red</b> <i>wine</i></p>` matters, so `tidy -i` replaces it, and `diff -i` finds no difference
if it's missing. Name such an element with **`--keep-space`** (or `-k`), which can be repeated. It's
written as for `--names` below: `p`, `'{urn:acme:doc}p'` or `xs:documentation`. A name that matches
nothing isn't an error, and without `-i` the option has no effect.

## Names in attribute values

A value such as `type="t:Taxed"` depends on a declaration, but only you know that it's a name. Mark
the attribute with `--names` (or `-n`), which can be repeated. Its value is then read as a list of
names, which are resolved, rewritten and compared like any others. A name with no prefix is in the
default namespace, as in XML Schema.

| Mark                   | Covers                                                        |
|------------------------|---------------------------------------------------------------|
| `ref`                  | the attribute `ref`, in no namespace, on every element        |
| `'{urn:acme:tax}kind'` | the attribute `kind` in that namespace                        |
| `xsi:type`             | the same by a customary prefix, whatever the document uses    |
| `xs:element@type`      | `type` on just that element, which is written in the same way |

The customary prefixes are `xml`, `xs`, `xsi`, `xsl`, `ds`, `dc`, `rdf`, `soap` and `soap12`.
If an address has a `}` in it, write that twice.

**Unmarked values and text are never rewritten,** not even `xsi:type`, so a prefix there loses its
declaration. No mark covers text, a path such as `select="p:a/p:b"`, or a list of prefixes such as
`mc:Ignorable="w14 w15"`, so tidying can break those.

You get a warning for any unmarked `xsi:type`, and if a text or an unmarked value *seems to use* a
prefix, other than `xml`, that's declared there:
- In either, that's a prefix that's followed by a colon and then a name or `*`.
- In a value, it's also each word, if all of its words are such prefixes.

**That's a guess, which can err either way.** `unit="m"` seems to use a declared prefix `m`,
whatever you meant. A name with no prefix looks like a plain word and is missed, as is `"w14,w15"`.

**`diff` can't tell** if it finds no difference, but an unmarked value or a text seems to use a
prefix that both files declare there, with different addresses. It then exits with 2, and gives the
first such place, the prefix and both addresses on standard error. An unmarked `xsi:type` with no
prefix uses the default namespace, and having none differs from having one. A prefix that only one
file declares there doesn't count.

## How it's checked

The proofs start once a file has been decoded and split into tags, texts, comments and
instructions. They're about runs that finish, and don't rule out a crash.

Each proof covers one step, and much of what joins the steps is only tested:
- that each step gets the files, marks and options that you gave, and that `diff` compares one file
  with the other;
- that all that's read is kept, with its right place in the file;
- that all of the output is written, and that a command that fails exits with 2.

**Proved of reading** (src/meanings.stet says what names mean):
- A prefix means what its innermost declaration says, and a declaration lasts from its element's
  start to its end.
- No tag is accepted that declares an address of more than 2000 characters. That shorter ones are
  accepted is only tested.
- A tag that's accepted keeps its name and all of its attributes, and gains none. The default
  namespace applies to elements and to names in marked values, but not to attributes' names.
- A value is read as names if a mark covers it, and otherwise keeps its characters. Its names keep
  their order, and it's only refused for a word that isn't a name or has an undeclared prefix.
  Which words count as names is only tested.
- An element's attributes are sorted, and that step only refuses them if a name is repeated.

**Proved of the tidy form:**
- Two tags whose names and attributes mean the same are read alike, whatever their prefixes,
  declarations and attribute order. Two documents that are read alike come out as identical bytes,
  given the same options. That every way to escape a character is read alike is only tested.
- Each namespace that's used has one prefix, which no other has. Apart from `xml`, it's declared
  once, on the innermost element that holds all its uses, counting those in marked values.
- A start tag has no other declarations, apart from `xmlns=""`. Each name in it is written with its
  namespace's prefix, or with none if that's the default.
- A default namespace never changes which namespace an element, an attribute or a marked name is
  in. `xmlns=""` is only written under a default, on an element whose own name or marked value has
  a name in no namespace. That only the outermost of those get it is only tested.
- If the document uses a namespace, it gets the prefix that you ask for, except in the three cases
  under "Choosing a prefix". If you ask for one prefix for two namespaces, one of them gets it.
  Which one, and what a namespace gets in those three cases, are only tested.
- An escaped text or value stands for just the characters that it was made from, and can't be taken
  for markup.

**Proved of the options** (src/spacing.stet says what's blank, and what's a container):
- `tidy -i` drops the blank texts in containers. It adds one blank text before each of a
  container's other children and before its end tag, and changes nothing else. Which white space it
  adds is only tested.
- `diff -i` ignores nothing but blank texts. That it ignores just the right ones is only tested.
- Without `-i`, neither of those steps is run.
- When `-c` joins the texts around a comment, it keeps them whole and in order, with the place of
  the first. That nothing but the comments is missing from the result is only tested.

**Proved of the commands:**
- `diff` reports a difference exactly when the two documents differ, as they were read and after
  what the options drop.
- The report is for the first tag, text, comment or instruction that differs. Its line and column
  are counted correctly from the place that reading noted. The first attribute that differs, in
  sorted order, is found correctly. The path, names and values that it shows are only tested.
- `diff` only calls two files the same if it finds no difference, and no prefix with two meanings.
  It only says that it can't tell if it finds no difference.
- When `diff` checks a tag or a text for a prefix with two meanings, it misses none that seems to be
  used there, and those that it finds do have two different addresses. It finds none between a file
  and its copy. Only tests cover that it checks every tag and text, with the right declarations,
  which prefixes seem to be used, and the wording and places in `can't tell`.
- If a document is refused, the command fails and prints nothing on standard output. Otherwise it
  prints at most one tidy form or one report there.
- `tidy` only succeeds once it has printed, and `diff` only exits with 1 once it has.
- Once the command line is accepted, a command only fails for a bad `--names`, `--keep-space` or
  `--prefix`, a file that's unreadable or refused, lost output, `diff - -`, or `can't tell`.

**Checked on every run:** before `tidy` prints anything, it reads its own output back, and stops
unless that has the same names, values, text, comments and instructions as it read from the input,
with the changes that `-c` and `-i` make. That's what covers the output beyond its start tags. It
uses the same parser for both, and the check itself is only tested.

**Only tested:** decoding and parsing, which documents are accepted and refused, the places of
mistakes, reading `--names`, `--keep-space` and `--prefix`, which word a prefix gets, the warnings,
that tidying twice changes nothing, that documents that differ only in what the options ignore tidy
alike, that `diff` exits with 1 exactly when the tidy forms differ, and speed.
- A plain model gives the exact output, and the place of the first difference, for random spellings
  of random documents. They have clashing prefixes, `xml:` names, comments, instructions and marks.
  It also gives the output for random `--prefix` options, which often clash.
- Another gives `diff`'s answer for random pairs of documents that differ only in declarations.
- A third gives the output and the place of the first difference under any mix of `-c`, `-i`,
  `-k` and `-p`, for random documents with blank texts, words and `xml:space`.
- Expat has to agree on 8,000 randomly edited documents and prologs: on which are refused, on what
  they say, on the names in marked values, and on where the output's declarations belong.
- Large documents are long, deep, wide, full of warnings or comments, or have the longest address.
