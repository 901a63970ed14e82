// Descriptions that are refused, with exit code 2, or have no plan, with 3.
import server/scenarios { run_command }
import ../description { offsets_advice }
import ./helpers { before_modem, refusal, small, with_tool }

test "input that can't be used exits with 2" with scenarios {
  with_tool(() => {
    expect run_command("x") == refusal(2, "\"x\": no such file or folder")
    expect run_command("", input: "") == refusal(2, "there's no crystal")
    expect run_command("", input: small.replace("bits=3", "bits=x"))
      == refusal(2, "line 2: bits=x: expected a width from 1 to 32")
    scenarios.write_file("binary", [u8(0xff)])
    expect run_command("binary") == refusal(2, "the description isn't UTF-8")
  })
}

test "a range whose unit is only on its high end is refused" with scenarios {
  pll = """
    crystal 25MHz
    multiply pll bits=6 output=RANGE
    divide post bits=3 offset=1 output=20MHz..200MHz
    port midi rate=31250 oversample=16 bits=1/16 tolerance=1%
    """
  console = """
    crystal 16MHz
    port console rate=9600 oversample=16 bits=1/16 tolerance=2% output=RANGE
    """
  (template, range) = each((pll, "400..800MHz"), (pll, "0.4..1.6GHz"), (console, "200..900kHz"))
  with_tool(() => {
    expect run_command("", input: template.replace("RANGE", range))
      == refusal(2, "line 2: output={range}: the low end needs its own unit, as in 1MHz..25MHz")
  })
}

test "a port's offset in any other form exits with 2" with scenarios {
  single = "crystal 16MHz\nport console rate=9600 oversample=16 bits=1/12 offset=1 tolerance=2%\n"
  too_large = """
    crystal 16MHz
    port a rate=9600 bits=1/12 offset=0/1 tolerance=2%
    port b rate=9600 bits=1/12 offset=0/2 tolerance=2%
    """
  with_tool(() => {
    expect run_command("", input: single) == refusal(2, "line 2: offset=1: {offsets_advice}")
    expect run_command("", input: too_large) == refusal(2, "line 3: offset=0/2: {offsets_advice}")
  })
}

test "a space inside a port's offset gets the offset's message" with scenarios {
  (text, front) = each((" 0/1", ""), ("0 /1", "0"), ("0 1", "0"))
  input = "crystal 16MHz\nport console rate=9600 oversample=16 bits=1/12 offset={text} tolerance=2%"
  with_tool(() => {
    expect run_command("", input: input) == refusal(2, "line 2: offset={front}: {offsets_advice}")
  })
}

test "a comment that an editor may show as two lines is refused" with scenarios {
  input = before_modem("# the fast one\u{2028}")
  with_tool(() => {
    expect run_command("", input: input) == refusal(
      2,
      "line 3: the comment holds U+2028, which looks like a line ending but isn't one",
    )
  })
}

test "a mistake's line number counts CR LF once, and CR CR LF twice" with scenarios {
  with_tool(() => {
    expect run_command("", input: "# bench\r\ncrystal 16MHz\r\r\n# ports\rwire console\n")
      == refusal(2, "line 5: expected crystal, multiply, divide or port, but found wire")
  })
}

test "limits that no setting meets exit with 3" with scenarios {
  with_tool(() => {
    expect run_command("", input: small.replace("2MHz..6MHz", "8MHz..9MHz"))
      == refusal(3, "no setting keeps pll within its limits")
    expect run_command("", input: "{small} output=0..1kHz")
      == refusal(3, "no shared setting lets every port's output stay within its limits")
  })
}

test "a space inside a stage's offset leaves a stray word" with scenarios {
  input = """
    crystal 16MHz
    divide post bits=4 offset= 1 output=0..16MHz
    port console rate=9600 oversample=16 bits=1/12 tolerance=2%
    """
  with_tool(() => {
    expect run_command("", input: input) == refusal(2, "line 2: expected key=value, but found 1")
  })
}

test "dividers that multiply to more than 2^48 are refused, with no line number" with scenarios {
  input = """
    crystal 16MHz
    divide a bits=32 output=1MHz..16MHz
    divide b bits=17 output=1MHz..16MHz
    port console rate=9600 oversample=16 bits=1/12 tolerance=2%
    """
  with_tool(() => {
    expect run_command("", input: input) == refusal(
      2,
      "the dividers' largest factors multiply to more than 2^48, so narrow one with factors=",
    )
  })
}
