// xmltidy: reads the command line and the files, and prints the results.
import cli
import io
import system
import ./indentation
import ./input { Input }
import ./marks { Mark }
import ./names { Name }
import ./report
import ./tidy
import ./wishes { Wishes }

// Rewrites XML into one stable form, whatever its prefixes, attribute order and escapes.
data Options {
  // treat this attribute's value as names, as in xsi:type, ref, {urn:shop}kind or xs:element@type
  names: List<Text>,
  ignore_comments: Bool,  // drop every comment
  ignore_indent: Bool,    // ignore the white space between elements, unless it's among words
  // with -i, keep the white space in this element, as in p, {urn:doc}p or xs:documentation
  keep_space: List<Text>,
  // have tidy use this prefix for this namespace, or make it the default if PREFIX is empty
  prefix: List<Text>,
  command: Command,
}

type Command =
  | tidy(file: cli.FileOrDash?)  // print the stable form of a file, or of standard input
  | diff(left: cli.FileOrDash, right: cli.FileOrDash)  // report the first real difference

Options is cli.Cli {
  names as "-n --names [ELEMENT@]ATTRIBUTE",
  ignore_comments as "-c --ignore-comments",
  ignore_indent as "-i --ignore-indent",
  keep_space as "-k --keep-space ELEMENT",
  prefix as "-p --prefix PREFIX=ADDRESS",
  command as "COMMAND"
}

data Trouble { message: Text }

// These are the same as diff(1)'s.
const exit_different: u8 = 1
const exit_trouble: u8 = 2

fn main() -> u8 {
  options = cli.read<Options>("xmltidy") catch e { return cli.report(e) }
  run(options) catch trouble {
    complain(trouble.message)
    exit_trouble
  }
}

fn run(options: Options) -> u8 {
  // A document that can't be read ends the command, and nothing is printed.
  claim if Input.new failed _ { fails and print never called }
  claim never uses Stdout except [print]

  // All that's printed is one whole tidy form, or one whole report.
  claim print.calls.size <= 1
  claim before print(bytes) {
    (any tidy.tidy(_, _, _) returned output { output.bytes == bytes })
      or any report.first_difference(_, _) returned found {
        found is some(text) and text.bytes == bytes
      }
  }

  // diff only exits with 0 if the comparison found nothing.
  claim if succeeds and options.command is :diff(_, _) {
    (result == 0) == report.first_difference returned none
  }

  // Nor does it if there's a doubt about those files. That's a failure, and nothing is printed.
  claim if succeeds and options.command is :diff(_, _) and result == 0 {
    report.first_doubt returned none
  }

  claim if report.first_doubt returned some(_) { fails and print never called }

  // A real difference comes before any doubt.
  claim before report.first_doubt(left, right) {
    report.first_difference(left, right) returned none
  }

  // A command only succeeds once its answer has been printed, unless that's "no difference".
  claim if succeeds {
    match options.command {
      :tidy(_) => result == 0 and print returned _
      :diff(_, _) => result == 0 or (result == 1 and print returned _)
    }
  }

  // No text is dropped or added as indentation unless -i was given.
  claim if not options.ignore_indent {
    indentation.indent never called and input.drop_indentation never called
  }

  // It doesn't give up for any other reason than these.
  claim if fails {
    parse_mark failed _
      or parse_kept failed _
      or parse_wishes failed _
      or load failed _
      or print failed _
      or report.first_doubt returned some(_)
      or (options.command is :diff(left, right) and left.file() is none and right.file() is none)
  }

  marks = options.names.map(text => parse_mark(text))
  kept = options.keep_space.map(text => parse_kept(text))
  wished = parse_wishes(options.prefix)
  match options.command {
    :tidy(file) => {
      var nodes = load(file, marks, options.ignore_comments).document.nodes
      if options.ignore_indent { nodes = indentation.indent(nodes, kept) }
      output = tidy.tidy(nodes, marks, wished)
      for warning in output.warnings { complain("{title(file)}: warning: {warning}") }
      print(output.bytes)
    }
    :diff(left, right) => {
      if left.file() is none and right.file() is none {
        fail Trouble { message: "only one of the files can be standard input" }
      }

      var left_input = load(left, marks, options.ignore_comments)
      var right_input = load(right, marks, options.ignore_comments)
      if options.ignore_indent {
        input.drop_indentation(edit left_input, edit right_input, kept)
      }

      if report.first_difference(left_input, right_input) is some(difference) {
        print(difference)
        return exit_different
      }

      if report.first_doubt(left_input, right_input) is some(doubt) {
        fail Trouble { message: "can't tell whether the files differ: {doubt}" }
      }
    }
  }

  0
}

fn parse_mark(text: Str) -> Mark {
  Mark.parse(text)
    else fail Trouble { message: "--names {text}: write each name as local or \{namespace}local" }
}

fn parse_kept(text: Str) -> Name {
  marks.parse_name(text) else fail Trouble {
    message: "--keep-space {text}: write the name as local or \{namespace}local",
  }
}

fn parse_wishes(arguments: [Text]) -> Wishes {
  wishes.parse(arguments) catch bad {
    fail Trouble { message: "--prefix {bad.argument}: {bad.reason}" }
  }
}

fn load(file: cli.FileOrDash?, marks: [Mark], ignore_comments: Bool) -> Input {
  bytes = io.reader_or_stdin(file?.path()).read_all() catch e {
    fail Trouble { message: e.unquoted() }
  }

  loaded = Input(title(file), bytes, marks, ignore_comments) catch e {
    fail Trouble { message: "{title(file)}:{e.line}:{e.column}: {e.message}" }
  }

  loaded.each_warning(complain)
  loaded
}

fn title(file: cli.FileOrDash?) -> Text {
  if file is some(named) and named.file() is not none { named.text() } else { "standard input" }
}

fn print(bytes: [u8]) {
  io.with_stdout(add => add(bytes)) catch e {
    fail Trouble { message: "the output is incomplete: {e.unquoted()}" }
  }
}

fn complain(message: Str) { Log.line("xmltidy: {system.unquoted_line(message)}") }
