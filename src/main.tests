// These tests run the real main on a simulated machine.
import random
import server/scenarios { CommandResult, run_command, start_command }
import ./options_model
import ./prefix_model

const header = `<?xml version="1.0" encoding="UTF-8"?>` + "\n"

// This has every part of the format in it, for the runs that damage a test's input.
const order = """
  <?xml version='1.0' encoding='utf-8' standalone='yes'?>
  <!-- export --><order xmlns="urn:shop" xmlns:t="urn:tax" xmlns:u="urn:unused" id='7'>
    <item t:rate="20" name="Nuts &#38; bolts"><![CDATA[<é>]]>&#xE9;<?check twice?></item><empty/>
  </order>
  """

const tidy_order = header + """
  <!-- export -->
  <shop:order xmlns:shop="urn:shop" id="7">
    <shop:item xmlns:tax="urn:tax" name="Nuts &amp; bolts" tax:rate="20">&lt;é&gt;é<?check twice?></shop:item><shop:empty/>
  </shop:order>

  """

fn with_tool(scene: fn()) {
  files = [("order.xml", order), ("broken.xml", "<a>\n  <p:b/>\n</a>")]
  scenarios.run(main, autostart: false, files: files.map(x => (x.0, x.1.bytes)), scene)
}

fn trouble(message: Str) -> CommandResult {
  CommandResult { exit_code: 2, stderr: "xmltidy: {message}\n" }
}

test "tidy reads a file or standard input" with scenarios {
  with_tool(() => {
    expect run_command("tidy order.xml") == CommandResult { stdout: tidy_order }
    expect run_command("tidy", input: order) == CommandResult { stdout: tidy_order }
    expect run_command("tidy -", input: tidy_order) == CommandResult { stdout: tidy_order }
  })
}

test "a broken or missing document prints nothing but its mistake" with scenarios {
  with_tool(() => {
    expect run_command("tidy broken.xml")
      == trouble("broken.xml:2:3: the prefix p of p:b isn't declared")
    expect run_command("tidy", input: "<a/>\n<")
      == trouble("standard input:2:1: expected nothing more after the root element")
    expect run_command("tidy absent.xml") == trouble("absent.xml: no such file or folder")
  })
}

test "a byte-order mark doesn't excuse a broken declaration" with scenarios {
  with_tool(() => {
    expect run_command("tidy", input: "\u{FEFF}" + `<?xml version="1.0" encoding="bogus !"?><a/>`)
      == trouble(`standard input:1:1: "bogus !" isn't a valid name for an encoding`)
  })
}

test "a reader that goes away ends the tool with 141" with scenarios {
  with_tool(() => {
    process = start_command("tidy order.xml")
    process.close_output()
    expect process.wait_for_exit(1m) == 141
  })
}

test "--names can be given more than once, before or after the command" with scenarios {
  with_tool(() => {
    input = `<a xmlns:p="urn:tax" x="p:rate" y="p:band"/>`
    expect run_command("-n x tidy --names a@y", input: input) == CommandResult {
      stdout: header + `<a xmlns:tax="urn:tax" x="tax:rate" y="tax:band"/>` + "\n",
    }

    expect run_command("tidy -n p:x", input: input)
      == trouble(`--names p:x: write each name as local or {namespace}local`)
  })
}

test "an attribute can be marked even if its address has braces" with scenarios {
  with_tool(() => {
    expect run_command(`tidy -n {urn:tax:{7}}}x`, input: `<a xmlns:p="urn:tax:{7}" p:x="p:b"/>`)
      == CommandResult { stdout: header + `<a xmlns:tax="urn:tax:{7}" tax:x="tax:b"/>` + "\n" }
  })
}

test "diff is silent for the same document, and exits with 1 for another" with scenarios {
  with_tool(() => {
    expect run_command("diff order.xml -", input: tidy_order) == CommandResult {}
    report = """
      /order/item: the attribute \{urn:tax}rate differs
        standard input:4:3: "21"
        order.xml:3:3: "20"

      """
    expect run_command("diff - order.xml", input: tidy_order.replace("20", "21"))
      == CommandResult { exit_code: 1, stdout: report }
  })
}

test "diff compares the marked names of both files by what they mean" with scenarios {
  with_tool(() => {
    scenarios.write_file("p.xml", `<a xmlns:p="urn:tax" x="p:rate"/>`)
    expect run_command("diff -n x p.xml -", input: `<a xmlns:q="urn:tax" x="q:rate"/>`)
      == CommandResult {}
    report = """
      /a: the attribute x differs
        p.xml:1:1: \{urn:tax}rate
        standard input:1:1: \{urn:shop}rate

      """
    expect run_command("diff -n x p.xml -", input: `<a xmlns:p="urn:shop" x="p:rate"/>`)
      == CommandResult { exit_code: 1, stdout: report }
  })
}

test "diff gives no verdict unless both documents can be read" with scenarios {
  with_tool(() => {
    expect run_command("diff order.xml broken.xml")
      == trouble("broken.xml:2:3: the prefix p of p:b isn't declared")
    expect run_command("diff - -", input: order)
      == trouble("only one of the files can be standard input")
  })
}

// Compares two documents. Of standard error, it keeps just what follows the warnings.
fn diff(left: Str, right: Str, options: Str = "") -> CommandResult {
  scenarios.write_file("a.xml", left)
  scenarios.write_file("b.xml", right)
  done = run_command("diff {options} a.xml b.xml")
  messages = done.stderr.lines().filter(line => not line.contains(": warning: "))
  CommandResult { ..done, stderr: messages.map(line => "{line}\n").join("") }
}

fn cant_tell(why: Str) -> CommandResult { trouble("can't tell whether the files differ: {why}") }

const declare_xsi = `xmlns:xsi="http://www.w3.org/2001/XMLSchema-instance"`
const xsi_type = `the attribute {http://www.w3.org/2001/XMLSchema-instance}type`

test "diff can't tell if an unmarked value's prefix has two meanings" with scenarios {
  with_tool(() => {
    expect diff(
      "<r {declare_xsi} xmlns:p='urn:a' xsi:type='p:T'/>",
      "<r {declare_xsi} xmlns:p='urn:b' xsi:type='p:T'/>",
    )
      == cant_tell(
        xsi_type
          + ` seems to use the prefix p, which is "urn:a" at a.xml:1:1 and "urn:b" at b.xml:1:1`
      )
  })
}

test "every prefix in every text counts, even if it got no warning" with scenarios {
  with_tool(() => {
    expect diff(
      `<r xmlns:p="urn:a" xmlns:q="urn:b"><c>p:T</c><c>p:U/q:V</c></r>`,
      `<r xmlns:p="urn:a" xmlns:q="urn:b"><c>p:T</c><c xmlns:q="urn:c">p:U/q:V</c></r>`,
    )
      == cant_tell(
        `the text seems to use the prefix q, which is "urn:b" at a.xml:1:49 and "urn:c" at b.xml:1:65`
      )
  })
}

test "an xsi:type with no prefix uses the default namespace, or the lack of one" with scenarios {
  with_tool(() => {
    expect diff(
      "<s:r xmlns:s='urn:shop' {declare_xsi} xmlns='urn:a' xsi:type='T'/>",
      "<s:r xmlns:s='urn:shop' {declare_xsi} xsi:type='T'/>",
    )
      == cant_tell(
        "{xsi_type} seems to use the default namespace, "
          + `which is "urn:a" at a.xml:1:1 and none at b.xml:1:1`
      )
  })
}

test "a prefix that's unused, or that only one file declares, only gets a warning" with scenarios {
  with_tool(() => {
    expect diff(
      `<r xmlns:p="urn:a" xmlns:urn="urn:shop" xmlns:z="urn:y" k="p:T">urn:uuid:7</r>`,
      `<r xmlns:p="urn:a" xmlns:z="urn:z" k="p:T">urn:uuid:7</r>`,
    ) == CommandResult {}
    expect run_command("diff a.xml b.xml").stderr.contains("warning")
  })
}

test "a real difference is reported, even after a prefix with two meanings" with scenarios {
  with_tool(() => {
    expect diff(
      "<r xmlns:p='urn:a' k='p:T'>\n<c n='1'/></r>",
      "<r xmlns:p='urn:b' k='p:T'>\n<c n='2'/></r>",
    )
      == CommandResult {
        exit_code: 1,
        stdout: "/r/c: the attribute n differs\n  a.xml:2:1: \"1\"\n  b.xml:2:1: \"2\"\n",
      }
  })
}

test "diff only exits with 0 if each prefix that seems to be used has one meaning" (seed: u64)
    with scenarios {
  with_tool(() => {
    var rng = random.new(seed)
    for _ in 0..20 {
      pair = prefix_model.random_pair(edit rng)
      left = pair.left.source
      expect diff(left, pair.right.source) == match pair.first_doubt {
        some(why) => cant_tell(why)
        none => CommandResult {}
      }

      expect diff(left, left) == CommandResult {}
      expect diff(left, pair.right.source + "<!---->").exit_code == 1
    }
  })
}

test "warnings go to standard error, and don't stop the command" with scenarios {
  with_tool(() => {
    warnings = """
      xmltidy: standard input:1:1: warning: the DOCTYPE is dropped, and no DTD is read
      xmltidy: standard input:2:4: warning: x seems to hold a name, which isn't rewritten without --names x

      """
    expect run_command("tidy", input: "<!DOCTYPE a SYSTEM 'a.dtd'>\n<a x='p:b' xmlns:p='1'/>")
      == CommandResult { stdout: header + "<a x=\"p:b\"/>\n", stderr: warnings }
  })
}

test "a list of prefixes gets a warning, and stays as it is" with scenarios {
  with_tool(() => {
    input = `<r xmlns:mc="urn:compat" xmlns:w14="urn:word:14" xmlns:w15="urn:word:15" `
      + `mc:Ignorable="w14 w15"><p w14:id="1"/></r>`
    output = `<r xmlns:compat="urn:compat" compat:Ignorable="w14 w15">`
      + `<p xmlns:word="urn:word:14" word:id="1"/></r>`
    warning = `xmltidy: standard input:1:74: warning: {urn:compat}Ignorable `
      + "seems to hold a list of prefixes, which can't be rewritten\n"
    expect run_command("tidy", input: input)
      == CommandResult { stdout: "{header}{output}\n", stderr: warning }
  })
}

test "a value counts for diff if it's a list of prefixes in either file" with scenarios {
  (on_left, on_right) =
    each(("xmlns:q='3'", "xmlns:q='3'"), ("xmlns:q='3'", ""), ("", "xmlns:q='3'"))
  with_tool(() => {
    expect diff("<r k='q p' xmlns:p='1' {on_left}/>", "<r k='q p' xmlns:p='2' {on_right}/>")
      == cant_tell(
        `the attribute k seems to use the prefix p, which is "1" at a.xml:1:1 and "2" at b.xml:1:1`
      )
  })
}

test "both commands take an address of 2000 characters, and refuse a longer one" with scenarios {
  start = "urn:shop:" + "1".repeat(1989) + "é"
  with_tool(() => {
    longest = "<r xmlns='{start}&#x31;'/>"
    expect run_command("tidy", input: longest)
      == CommandResult { stdout: "{header}<shop:r xmlns:shop=\"{start}1\"/>\n" }
    expect diff(longest, longest) == CommandResult {}

    too_long = "<r xmlns:unused='{start}11'/>"
    mistake = "1:4: a namespace's address can't be longer than 2000 characters"
    expect run_command("tidy", input: too_long) == trouble("standard input:{mistake}")
    expect diff(too_long, longest) == trouble("a.xml:{mistake}")
    expect diff(longest, too_long) == trouble("b.xml:{mistake}")
  })
}

// Each of these uses the prefix p once more for each number that's put in place of the #.
table Use        | before: Str | repeated: Str     | after: Str {
  element        | ""          | "<p:e#/>"         | ""
  attribute      | "<e"        | " p:a#=''"        | "/>"
  marked_value   | ""          | "<e ref='p:n#'/>" | ""
  marked_list    | "<e ref='"  | "p:n# "           | "'/>"
  unmarked_value | "<e"        | " p:a#='p:n'"     | "/>"
  unmarked_path  | "<e"        | " p:a#='/p:n'"    | "/>"
  text           | ""          | "<p:e>p:n#</p:e>" | ""
}

fn Use.document(self, address: Str, count: Size) -> Text {
  repeats = List.filled_by(count, number => @repeated.replace("#", "{number}"))
  "<r xmlns:p='{address}'>{@before}{repeats.join("")}{@after}</r>"
}

test "what's printed stays in proportion, however often a long address is used" with scenarios {
  use = each(Use.all)
  command = each("tidy", "diff other.xml")
  address = "a".repeat(500) + "\u{1F600}".repeat(1500)
  input = use.document(address, 50)
  with_tool(() => {
    scenarios.write_file("other.xml", use.document(address, 51))
    done = run_command("-n ref {command} -", input: input)
    expect done.exit_code == if command == "tidy" { 0 } else { 1 }
    expect done.stdout.size + done.stderr.size < 20 * input.size
  })
}

fn printed(body: Str) -> CommandResult { CommandResult { stdout: "{header}{body}\n" } }

fn differs(subject: Str, left: Str, right: Str) -> CommandResult {
  CommandResult { exit_code: 1, stdout: "{subject} differs\n  a.xml:{left}\n  b.xml:{right}\n" }
}

test "-c drops every comment, joins the texts around it and keeps instructions" with scenarios {
  with_tool(() => {
    input = "<!-- generated at 09:14 -->\n"
      + "<r> <a>1<!-- x -->0</a><b><!-- none --></b><?keep me?></r><!-- end -->"
    expect run_command("tidy --ignore-comments", input: input)
      == printed("<r> <a>10</a><b/><?keep me?></r>")
    expect run_command("tidy -c", input: "<r>]]<!---->>&#13;<!---->\n<?p?>a</r>")
      == printed("<r>]]&gt;&#xD;\n<?p?>a</r>")
  })
}

test "-c still refuses a broken comment" with scenarios {
  with_tool(() => {
    expect run_command("tidy -c", input: "<r>a<!-- b -- c --></r>")
      == trouble("standard input:1:5: a comment can't contain --")
    expect diff("<r/>", "<r/><!--", "-c") == trouble("b.xml:1:5: this <!-- has no closing -->")
  })
}

test "a joined text starts where its first part does" with scenarios {
  with_tool(() => {
    expect diff("<!--a--><r>1<!--b-->0</r>", "<r>10</r><!--c-->", "-c") == CommandResult {}
    expect diff("<r><!--a-->1<!--b--><!--c-->0</r>", "<!--\n--><r>11</r>", "-c")
      == differs("/r: the content", `1:12: text "10"`, `2:7: text "11"`)
  })
}

test "the warnings and can't tell go by the joined text" with scenarios {
  with_tool(() => {
    made = "<r xmlns:p='1'><!---->p<!---->:T</r>"
    expect run_command("tidy -c", input: made).stderr
      == "xmltidy: standard input:1:23: warning: "
        + "this text seems to use the prefix p, and text isn't rewritten\n"
    expect diff(made, "<r xmlns:p='2'>p:T</r>", "-c") == cant_tell(
      `the text seems to use the prefix p, which is "1" at a.xml:1:23 and "2" at b.xml:1:16`
    )

    unmade = "<r xmlns:p='1'>to<!---->p:T</r>"
    expect run_command("tidy -c", input: unmade) == printed("<r>top:T</r>")
    expect diff(unmade, unmade.replace("1", "2"), "-c") == CommandResult {}
  })
}

test "tidy -i gives each of a container's children a line, and works with --names" with scenarios {
  with_tool(() => {
    input = `<o xmlns="urn:acme:shop" xmlns:t="urn:acme:tax"><!-- first --><item kind="t:Low">`
      + "<n> Nuts </n>&#10;<![CDATA[\t]]><sep> </sep><e/></item><?page 2?></o>"
    output = """
      <shop:o xmlns:shop="urn:acme:shop">
        <!-- first -->
        <shop:item xmlns:tax="urn:acme:tax" kind="tax:Low">
          <shop:n> Nuts </shop:n>
          <shop:sep> </shop:sep>
          <shop:e/>
        </shop:item>
        <?page 2?>
      </shop:o>
      """
    expect run_command("tidy --ignore-indent --names kind", input: input) == printed(output)
  })
}

test "tidy -i leaves a sentence alone, and an element with no child element" with scenarios {
  with_tool(() => {
    sentence = "<p><b><i>red</i> <u>dry</u></b>\n<a/> wine</p>"
    input = "<r>{sentence}<q><a/>&#160;<a/></q><s> <!-- none --> </s></r>"
    expect run_command("tidy -i", input: input)
      == printed("<r>\n  {sentence}\n  <q><a/>\u{A0}<a/></q>\n  <s> <!-- none --> </s>\n</r>")
  })
}

test "diff -i finds the difference between an indented file and a compact one" with scenarios {
  with_tool(() => {
    expect diff(
      "<o xmlns=\"urn:acme:shop\">\n  <item q=\"1\">Nuts</item>\n  <total>10</total>\n</o>\n",
      `<s:o xmlns:s="urn:acme:shop"><s:item q="1">Nuts</s:item><s:total>11</s:total></s:o>`,
      "-i",
    ) == differs("/o/total: the content", `3:10: text "10"`, `1:66: text "11"`)
  })
}

test "diff -i -c ignores both, and -i alone still compares comments" with scenarios {
  with_tool(() => {
    indented = "<!-- generated at 09:14 -->\r\n"
      + "<r>\r\n\t<a>10</a> <!-- net -->\r\n\t<b>\r\n\t\t<c/>\r\n\t</b>\r\n</r>\r\n"
    expect diff(indented, "<r><a>1<!-- x -->0</a><b><c/></b></r>", "-i -c") == CommandResult {}
    expect diff("<r>\n<a/>\n<!--x--></r>", "<r><a/></r>", "-i")
      == differs("/r: the content", `3:1: comment "x"`, "1:8: the end of the element")
  })
}

test "diff -i compares a blank text that isn't in a container" with scenarios {
  with_tool(() => {
    expect diff("<r> <sep> </sep> </r>", "<r><sep/></r>", "-i")
      == differs("/r/sep: the content", `1:10: text " "`, "1:8: the end of the element")
    expect diff("<p><b/> <i/>x</p>", "<p><b/><i/>x</p>", "-i")
      == differs("/p: the content", `1:8: text " "`, "1:8: element i")
  })
}

test "can't tell has each file's own declarations and places, with -i too" with scenarios {
  with_tool(() => {
    indented = "<r xmlns:p='1'>\n <a xmlns:p='2'>\n  <b/>\n </a>\n <c>p:T</c>\n</r>"
    expect diff(indented, "<r xmlns:p='1'><a><b/></a><c>p:T</c></r>", "-i") == CommandResult {}
    expect diff(indented, "<r><a><b/></a><c xmlns:p='2'>p:T</c></r>", "-i") == cant_tell(
      `the text seems to use the prefix p, which is "1" at a.xml:5:5 and "2" at b.xml:1:30`
    )
  })
}

test "diff -i shows words that only one file has, and not the indentation" with scenarios {
  with_tool(() => {
    plain = "<r>\n  <a>\n    <b/>\n  </a>\n  <c/>\n</r>"
    wordy = "<r>\n <a> <b/> </a>oops<c/>\n</r>"
    expect diff(plain, wordy, "-i")
      == differs("/r: the content", "5:3: element c", `2:15: text "oops"`)
    expect diff(wordy, plain, "-i")
      == differs("/r: the content", `2:15: text "oops"`, "5:3: element c")

    // The words may be all that takes the place of the child elements.
    expect diff("<r> <!--c--> <a/></r>", "<r> <!--c-->oops</r>", "-i")
      == differs("/r: the content", "1:14: element a", `1:13: text "oops"`)
  })
}

test "diff -i shows a real difference that comes before such words" with scenarios {
  with_tool(() => {
    expect diff("<r> <a> </a></r>", "<r>\t<a/>oops</r>", "-i")
      == differs("/r/a: the content", `1:8: text " "`, "1:7: the end of the element")
    expect diff("<r> <p> <b/>x</p></r>", "<r>\t<p><b/>x</p>oops</r>", "-i")
      == differs("/r/p: the content", `1:8: text " "`, "1:8: element b")

    // Inside an element that's looked past, it may be the other file that has words.
    expect diff("<r><p> <b/>x</p></r>", "<r><p>\t<b/></p>oops</r>", "-i")
      == differs("/r/p: the content", `1:12: text "x"`, "1:12: the end of the element")
  })
}

test "diff -i doesn't look past words in what's a container in neither file" with scenarios {
  start = each("<r xml:space='preserve'><p>", "<r>Both files have these<p>")
  with_tool(() => {
    expect diff("{start} <b/></p></r>", "{start}<b/>oops</p></r>", "-i")
      == differs("/r/p: the content", `1:28: text " "`, "1:28: element b")
  })
}

test "--keep-space and xml:space keep an element's white space" with scenarios {
  with_tool(() => {
    input = `<r><pre xml:space="preserve"> <a><b/> </a><t xml:space="default"><b/> </t></pre>`
      + `<p xmlns="urn:acme:doc"><b>red</b> <i><u/></i></p><p><b/> <i/></p></r>`
    output = """
      <r>
        <pre xml:space="preserve"> <a><b/> </a><t xml:space="default">
            <b/>
          </t></pre>
        <doc:p xmlns:doc="urn:acme:doc"><doc:b>red</doc:b> <doc:i><doc:u/></doc:i></doc:p>
        <p>
          <b/>
          <i/>
        </p>
      </r>
      """
    expect run_command(`tidy -i --keep-space {urn:acme:doc}p`, input: input) == printed(output)
  })
}

test "--keep-space can be repeated, counts for diff, and overrules xml:space" with scenarios {
  with_tool(() => {
    spaced = "<p><q xml:space='default'><b>red</b> <i>wine</i></q></p>"
    joined = spaced.replace("> <", "><")
    expect diff(spaced, joined, "-i -k absent") == CommandResult {}
    expect diff(spaced, joined, "-i -k absent -k p")
      == differs("/p/q: the content", `1:37: text " "`, "1:37: element i")
  })
}

test "without -i, --keep-space does nothing but refuse a badly written name" with scenarios {
  command = each("tidy order.xml", "tidy -i order.xml", "diff order.xml order.xml")
  with_tool(() => {
    expect run_command("tidy -k item order.xml") == CommandResult { stdout: tidy_order }
    expect run_command("-k p@a {command}")
      == trouble(`--keep-space p@a: write the name as local or {namespace}local`)
  })
}

test "with any options, tidy prints the model's form, which stays as it is" (seed: u64)
    with scenarios {
  with_tool(() => {
    var rng = random.new(seed)
    for _ in 0..10 {
      flags = options_model.random_flags(edit rng)
      file = options_model.random_file(edit rng)
      expected = flags.tidy_form(file)
      for input in [file.messy_form(edit rng).source, expected] {
        done = run_command("tidy {flags.arguments()}", input: input)
        expect (done.exit_code, done.stdout) == (0, expected)
      }
    }
  })
}

test "with any options, diff points to the model's difference, just if the tidy forms differ" (
  seed: u64,
) with scenarios {
  with_tool(() => {
    var rng = random.new(seed)
    for _ in 0..10 {
      flags = options_model.random_flags(edit rng)
      file = options_model.random_file(edit rng)
      var other = copy file
      options_model.disturb(edit other.content, edit rng)

      left = file.messy_form(edit rng)
      right = other.messy_form(edit rng)
      done = diff(left.source, right.source, flags.arguments())
      if flags.tidy_form(file) == flags.tidy_form(other) {
        expect done == CommandResult {}
        continue
      }

      on_left = flags.compared(file, other)
      on_right = flags.compared(other, file)
      var first = 0
      while on_left[first].1 == on_right[first].1 { first += 1 }
      expect done.exit_code == 1
      expect done.stdout.lines()[1..].map(line => "{line.words().first() else ""}")
        == ["a.xml:{left.places[on_left[first].0]}:", "b.xml:{right.places[on_right[first].0]}:"]
    }
  })
}

test "--prefix renames a namespace, and the last one for an address counts" with scenarios {
  with_tool(() => {
    options = "-p first=urn:tax -p Z.1=http://acme.example/ns?v=1&x -p u=urn:unused -p b=urn:tax"
    input = `<p:a xmlns:p="http://acme.example/ns?v=1&amp;x" xmlns:q="urn:tax" `
      + `xmlns:u="urn:unused" q:n="2" p:n="1"/>`
    expect run_command("tidy {options}", input: input) == printed(
      `<Z.1:a xmlns:Z.1="http://acme.example/ns?v=1&amp;x" xmlns:b="urn:tax" Z.1:n="1" b:n="2"/>`
    )
  })
}

test "a namespace that's named leaves its word to another" with scenarios {
  with_tool(() => {
    input = `<a xmlns="urn:shop:1"><b xmlns="urn:shop:2"/></a>`
    expect run_command("tidy -p old=urn:shop:1", input: input)
      == printed(`<old:a xmlns:old="urn:shop:1"><shop:b xmlns:shop="urn:shop:2"/></old:a>`)
  })
}

test "both commands refuse a badly written --prefix" with scenarios {
  command = each("tidy order.xml", "diff order.xml order.xml")
  (argument, reason) = each(
    ("urn:shop", "write it as PREFIX=ADDRESS"),
    ("s=", "the address can't be empty"),
    ("a:b=urn:shop", "the prefix has to be an XML name with no colon"),
    ("XmlShop=urn:shop", "the prefix can't start with xml"),
  )
  with_tool(() => {
    expect run_command("{command} -p {argument}") == trouble("--prefix {argument}: {reason}")
  })
}

test "--names and --keep-space don't know the user's prefixes" with scenarios {
  with_tool(() => {
    expect run_command("tidy -p s=urn:shop -n s:id order.xml")
      == trouble(`--names s:id: write each name as local or {namespace}local`)
    expect run_command("tidy -p s=urn:shop -k s:item order.xml")
      == trouble(`--keep-space s:item: write the name as local or {namespace}local`)
  })
}

test "--prefix gives an invoice its usual spelling, and works with -i" with scenarios {
  ubl = "urn:oasis:names:specification:ubl:schema:xsd"
  invoice = "{ubl}:Invoice-2"
  cac = "{ubl}:CommonAggregateComponents-2"
  cbc = "{ubl}:CommonBasicComponents-2"
  input = "<i:Invoice xmlns:i='{invoice}' xmlns:a='{cac}' xmlns='{cbc}'><ID>7</ID>"
    + "<a:InvoiceLine><Amount currencyID='EUR'>10</Amount></a:InvoiceLine></i:Invoice>"
  output = """
    <Invoice xmlns:cbc="{cbc}" xmlns="{invoice}">
      <cbc:ID>7</cbc:ID>
      <cac:InvoiceLine xmlns:cac="{cac}">
        <cbc:Amount currencyID="EUR">10</cbc:Amount>
      </cac:InvoiceLine>
    </Invoice>
    """
  with_tool(() => {
    expect run_command("tidy -i -p ={invoice} -p cac={cac} -p cbc={cbc}", input: input)
      == printed(output)
  })
}

test "a drawing's elements can go without a prefix" with scenarios {
  input = `<s:svg xmlns:s="http://www.w3.org/2000/svg" xmlns:l="http://www.w3.org/1999/xlink" `
    + `width="8" height="4"><s:use l:href="#a" x="1"/><s:text>Hi</s:text></s:svg>`
  output = `<svg xmlns="http://www.w3.org/2000/svg" height="4" width="8">`
    + `<use xmlns:xlink="http://www.w3.org/1999/xlink" x="1" xlink:href="#a"/><text>Hi</text></svg>`
  with_tool(() => {
    expect run_command("tidy -p =http://www.w3.org/2000/svg", input: input) == printed(output)
  })
}

test "marked names get the user's prefixes, which --names doesn't go by" with scenarios {
  xs = "http://www.w3.org/2001/XMLSchema"
  options = "--names xs:element@type --prefix xsd={xs} --prefix =urn:acme:shop"
  input = "<schema xmlns='{xs}' xmlns:t='urn:acme:shop'><element name='id' type='string'/>"
    + "<element name='order' type='t:Order'/></schema>"
  output = "<xsd:schema xmlns:xsd=\"{xs}\">"
    + `<xsd:element name="id" type="xsd:string"/>`
    + `<xsd:element xmlns="urn:acme:shop" name="order" type="Order"/></xsd:schema>`
  with_tool(() => {
    expect run_command("tidy {options}", input: input) == printed(output)
  })
}

test "diff ignores a well written --prefix" with scenarios {
  with_tool(() => {
    expect diff(
      `<o xmlns="urn:shop" xmlns:x="urn:tax" x:rate="20"/>`,
      `<s:o xmlns:s="urn:shop" xmlns:y="urn:tax" y:rate="21"/>`,
      "-p =urn:shop -p t=urn:tax",
    ) == differs(`/o: the attribute {urn:tax}rate`, `1:1: "20"`, `1:1: "21"`)
  })
}

test "tidy warns of a --prefix that it can't follow, if its address is used" with scenarios {
  xml = "http://www.w3.org/XML/1998/namespace"
  options = "-p =urn:shop -p t=urn:tax:2 -p t=urn:tax:1 -p t=urn:unused -p x={xml}"
  input = `<s:a xmlns:s="urn:shop" xmlns:p="urn:tax:1" xmlns:q="urn:tax:2" `
    + `xml:lang="en" s:n="1" p:n="2" q:n="3"/>`
  output = `<shop:a xmlns:shop="urn:shop" xmlns:t="urn:tax:1" xmlns:t2="urn:tax:2" `
    + `xml:lang="en" shop:n="1" t:n="2" t2:n="3"/>`
  warnings: List<Text> = [
    "=urn:shop gets the prefix shop, "
      + "since an attribute or a name in no namespace rules out a default",
    "t=urn:tax:2 gets the prefix t2, since another namespace got what it asks for",
    "x={xml} gets the prefix xml, since XML allows no other",
  ]
  stderr = warnings.map(text => "xmltidy: standard input: warning: --prefix {text}\n").join("")
  with_tool(() => {
    expect run_command("tidy {options}", input: input)
      == CommandResult { ..printed(output), stderr }
    scenarios.write_file("tidy.xml", output)
    expect run_command("diff {options} tidy.xml -", input: input) == CommandResult {}
  })
}
