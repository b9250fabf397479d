// These tests run the real main on a simulated machine.
import server/scenarios { CommandResult, run_command, start_command }

const header = `<?xml version="1.0" encoding="UTF-8"?>` + "\n"

// This has every part of the format in it, for the runs that damage a test's input.
const order = """
  <?xml version='1.0' encoding='utf-8' standalone='yes'?>
  <!-- export --><order xmlns="urn:shop" xmlns:t="urn:tax" xmlns:u="urn:unused" id='7'>
    <item t:rate="20" name="Nuts &#38; bolts"><![CDATA[<é>]]>&#xE9;<?check twice?></item><empty/>
  </order>
  """

const tidy_order = header + """
  <!-- export -->
  <shop:order xmlns:shop="urn:shop" id="7">
    <shop:item xmlns:tax="urn:tax" name="Nuts &amp; bolts" tax:rate="20">&lt;é&gt;é<?check twice?></shop:item><shop:empty/>
  </shop:order>

  """

fn with_tool(scene: fn()) {
  files = [("order.xml", order), ("broken.xml", "<a>\n  <p:b/>\n</a>")]
  scenarios.run(main, autostart: false, files: files.map(x => (x.0, x.1.bytes)), scene)
}

fn trouble(message: Str) -> CommandResult {
  CommandResult { exit_code: 2, stderr: "xmltidy: {message}\n" }
}

test "tidy reads a file or standard input" with scenarios {
  with_tool(() => {
    expect run_command("tidy order.xml") == CommandResult { stdout: tidy_order }
    expect run_command("tidy", input: order) == CommandResult { stdout: tidy_order }
    expect run_command("tidy -", input: tidy_order) == CommandResult { stdout: tidy_order }
  })
}

test "a broken or missing document prints nothing but its mistake" with scenarios {
  with_tool(() => {
    expect run_command("tidy broken.xml")
      == trouble("broken.xml:2:3: the prefix p of p:b isn't declared")
    expect run_command("tidy", input: "<a/>\n<")
      == trouble("standard input:2:1: expected nothing more after the root element")
    expect run_command("tidy absent.xml") == trouble("absent.xml: no such file or folder")
  })
}

test "a byte-order mark doesn't excuse a broken declaration" with scenarios {
  with_tool(() => {
    expect run_command("tidy", input: "\u{FEFF}" + `<?xml version="1.0" encoding="bogus !"?><a/>`)
      == trouble(`standard input:1:1: "bogus !" isn't a valid name for an encoding`)
  })
}

test "a reader that goes away ends the tool with 141" with scenarios {
  with_tool(() => {
    process = start_command("tidy order.xml")
    process.close_output()
    expect process.wait_for_exit(1m) == 141
  })
}

test "--names can be given more than once, before or after the command" with scenarios {
  with_tool(() => {
    input = `<a xmlns:p="urn:tax" x="p:rate" y="p:band"/>`
    expect run_command("-n x tidy --names a@y", input: input) == CommandResult {
      stdout: header + `<a xmlns:tax="urn:tax" x="tax:rate" y="tax:band"/>` + "\n",
    }

    expect run_command("tidy -n p:x", input: input)
      == trouble(`--names p:x: write each name as local or {namespace}local`)
  })
}

test "an attribute can be marked even if its address has braces" with scenarios {
  with_tool(() => {
    expect run_command(`tidy -n {urn:tax:{7}}}x`, input: `<a xmlns:p="urn:tax:{7}" p:x="p:b"/>`)
      == CommandResult { stdout: header + `<a xmlns:tax="urn:tax:{7}" tax:x="tax:b"/>` + "\n" }
  })
}

test "diff is silent for the same document, and exits with 1 for another" with scenarios {
  with_tool(() => {
    expect run_command("diff order.xml -", input: tidy_order) == CommandResult {}
    report = """
      /order/item: the attribute \{urn:tax}rate differs
        standard input:4:3: "21"
        order.xml:3:3: "20"

      """
    expect run_command("diff - order.xml", input: tidy_order.replace("20", "21"))
      == CommandResult { exit_code: 1, stdout: report }
  })
}

test "diff compares the marked names of both files by what they mean" with scenarios {
  with_tool(() => {
    scenarios.write_file("p.xml", `<a xmlns:p="urn:tax" x="p:rate"/>`)
    expect run_command("diff -n x p.xml -", input: `<a xmlns:q="urn:tax" x="q:rate"/>`)
      == CommandResult {}
    report = """
      /a: the attribute x differs
        p.xml:1:1: \{urn:tax}rate
        standard input:1:1: \{urn:shop}rate

      """
    expect run_command("diff -n x p.xml -", input: `<a xmlns:p="urn:shop" x="p:rate"/>`)
      == CommandResult { exit_code: 1, stdout: report }
  })
}

test "diff gives no verdict unless both documents can be read" with scenarios {
  with_tool(() => {
    expect run_command("diff order.xml broken.xml")
      == trouble("broken.xml:2:3: the prefix p of p:b isn't declared")
    expect run_command("diff - -", input: order)
      == trouble("only one of the files can be standard input")
  })
}

test "warnings go to standard error, and don't stop the command" with scenarios {
  with_tool(() => {
    warnings = """
      xmltidy: standard input:1:1: warning: the DOCTYPE is dropped, and no DTD is read
      xmltidy: standard input:2:4: warning: x seems to hold a name, which isn't rewritten without --names x

      """
    expect run_command("tidy", input: "<!DOCTYPE a SYSTEM 'a.dtd'>\n<a x='p:b' xmlns:p='1'/>")
      == CommandResult { stdout: header + "<a x=\"p:b\"/>\n", stderr: warnings }
  })
}

// Each of these uses the prefix p once more for each number that's put in place of the #.
table Use        | before: Str | repeated: Str     | after: Str {
  element        | ""          | "<p:e#/>"         | ""
  attribute      | "<e"        | " p:a#=''"        | "/>"
  marked_value   | ""          | "<e ref='p:n#'/>" | ""
  marked_list    | "<e ref='"  | "p:n# "           | "'/>"
  unmarked_value | "<e"        | " p:a#='p:n'"     | "/>"
  unmarked_path  | "<e"        | " p:a#='/p:n'"    | "/>"
  text           | ""          | "<p:e>p:n#</p:e>" | ""
}

fn Use.document(self, address: Str, count: Size) -> Text {
  repeats = List.filled_by(count, number => @repeated.replace("#", "{number}"))
  "<r xmlns:p='{address}'>{@before}{repeats.join("")}{@after}</r>"
}

test "what's printed stays in proportion, however often a long address is used" with scenarios {
  use = each(Use.all)
  command = each("tidy", "diff other.xml")
  address = "a".repeat(20_000)
  input = use.document(address, 100)
  with_tool(() => {
    scenarios.write_file("other.xml", use.document(address, 101))
    done = run_command("-n ref {command} -", input: input)
    expect done.exit_code == if command == "tidy" { 0 } else { 1 }
    expect done.stdout.size + done.stderr.size < 20 * input.size
  })
}
