#!/usr/bin/env python3
"""Runs both commands on documents that are long, deep and wide, or full of warnings."""
import os
import subprocess

HEADER = '<?xml version="1.0" encoding="UTF-8"?>\n'


def run(*arguments):
    # Each run takes about a second. One that's quadratic in the input would take far longer.
    done = subprocess.run([os.environ["PROGRAM"], *arguments], capture_output=True, timeout=60)
    assert done.stderr == b"", done.stderr
    return done.returncode, done.stdout.decode()


def check(messy, tidy):
    for name, text in [("messy", messy), ("tidy", tidy), ("longer", tidy + "<!--x-->")]:
        with open(name, "w") as file:
            file.write(text)
    assert run("tidy", "messy") == (0, HEADER + tidy + "\n")
    assert run("diff", "messy", "tidy") == (0, "")
    code, report = run("diff", "messy", "longer")
    assert code == 1 and report.endswith('comment "x"\n'), report


items = range(300_000)
check(
    "<r>" + "".join(f"<e xmlns='urn:shop' y='&#60;' x='{i}'>Nuts</e>" for i in items) + "</r>",
    '<r xmlns:shop="urn:shop">'
    + "".join(f'<shop:e x="{i}" y="&lt;">Nuts</shop:e>' for i in items)
    + "</r>",
)

depth = 1_000_000
check(
    '<a xmlns:p="urn:tax">' * depth + "<p:b/>" + "</a>" * depth,
    "<a>" * depth + '<tax:b xmlns:tax="urn:tax"/>' + "</a>" * depth,
)

# All of these namespaces want the same prefix.
numbers = range(1, 200_000)
prefix = {n: "shop" if n == 1 else f"shop{n}" for n in numbers}
check(
    "<r" + "".join(f' p{n}:x="" xmlns:p{n}="urn:shop:{n:06}"' for n in reversed(numbers)) + "/>",
    "<r"
    + "".join(f' xmlns:{prefix[n]}="urn:shop:{n:06}"' for n in numbers)
    + "".join(f' {prefix[n]}:x=""' for n in numbers)
    + "/>",
)


def check_options(options, messy, tidy):
    for name, text in [("messy", messy), ("tidy", tidy), ("wordy", tidy[:-4] + "oops" + tidy[-4:])]:
        with open(name, "w") as file:
            file.write(text)
    assert run("tidy", *options, "messy") == (0, HEADER + tidy + "\n")
    assert run("diff", *options, "messy", "tidy") == (0, "")
    code, report = run("diff", *options, "messy", "wordy")
    assert code == 1 and report.endswith('oops"\n'), report


check_options(
    ["-i", "-c", "-k", "p"],
    "<r>" + "\t<!--c--> <e xmlns:u='urn:unused'><p><b/> </p></e>" * 200_000 + "</r>",
    "<r>" + "\n  <e>\n    <p><b/> </p>\n  </e>" * 200_000 + "\n</r>",
)

margins = ["\n" + " " * min(2 * level, 80) for level in range(300_000)]
check_options(
    ["-i"],
    "<a> " * len(margins) + "<b/>" + "</a>" * len(margins),
    "<a>"
    + "".join(f"{margin}<a>" for margin in margins[1:])
    + f"{margins[-1]}<b/>"
    + "".join(f"{margin}</a>" for margin in reversed(margins)),
)

# These parts are all joined into one text.
parts = 2_000_000
check_options(["-c"], f"<r>{'ab<!---->' * parts}<e/></r>", f"<r>{'ab' * parts}<e/></r>")

check_options(
    ["-p", "=urn:shop", "-p", "t=urn:tax"],
    '<p:a xmlns:p="urn:shop" xmlns:q="urn:tax">' + "<p:a><b/>" * 300_000 + "<q:c/>"
    + "</p:a>" * 300_000 + "</p:a>",
    '<a xmlns="urn:shop">' + '<a><b xmlns=""/>' * 300_000 + '<t:c xmlns:t="urn:tax"/>'
    + "</a>" * 300_000 + "</a>",
)


def check_warnings(separator, place_of):
    """Gives each of many elements a warning of its own."""
    count = 400_000
    body = "".join(f'{separator}<é a{n:06}="p:x"/>' for n in range(count))
    with open("warned", "w", encoding="utf-8") as file:
        file.write(f'<r xmlns:p="urn:tax">{body}</r>')

    # This takes about a second. Counting from the start of the file or the line takes minutes.
    command = [os.environ["PROGRAM"], "tidy", "warned"]
    done = subprocess.run(command, capture_output=True, timeout=30)
    assert (done.returncode, done.stdout.decode()) == (0, f"{HEADER}<r>{body}</r>\n")
    assert done.stderr.decode().splitlines() == [
        f"xmltidy: warned:{place_of(n)}: warning: a{n:06} seems to hold a name, "
        f"which isn't rewritten without --names a{n:06}"
        for n in range(count)
    ]


check_warnings("\n", lambda n: f"{n + 2}:4")
check_warnings("", lambda n: f"1:{25 + 18 * n}")


def tidy_with_address(address):
    """Uses the address on 50,000 attributes of one element."""
    attributes = "".join(f' p:a{n}=""' for n in range(50_000))
    source = f'<r xmlns:p="{address}"{attributes}/>'.encode()
    # At the limit this takes about a second. With a 500 KB address it would take minutes.
    command = [os.environ["PROGRAM"], "tidy"]
    return subprocess.run(command, input=source, capture_output=True, timeout=20)


done = tidy_with_address("a" * 500_000)
assert (done.returncode, done.stdout) == (2, b"") and b"1:4" in done.stderr, done.stderr
done = tidy_with_address("\U0001F600" * 2000)
assert (done.returncode, done.stdout.count(b" ns:a"), done.stderr) == (0, 50_000, b""), done.stderr
