// The names of stages and ports: in a description, after --keep and in the report.
import random
import server/scenarios { run_command }
import ./helpers { dmx_and_modem, refusal, rivals, small, with_tool }

test "a name that would print like another row's is refused" with scenarios {
  with_tool(() => {
    name = each("crystal", "console\u{200e}", "console\u{200b}")
    expect run_command("", input: small.replace("keypad", name)).exit_code == 2
  })
}

test "the blank braille cell is invisible in a name, and to --keep" with scenarios {
  input = dmx_and_modem.replace("modem", "dmx\u{2800}")
  with_tool(() => {
    expect run_command("", input: input)
      == refusal(2, "line 3: the name dmx\u{2800} is already in use")
    expect run_command("", input: input.replace("dmx\u{2800}", "\u{2800}"))
      == refusal(2, "line 3: expected a name after the first word")
    expect run_command("--keep key\u{2800}pad tree") == run_command("--keep keypad tree")
  })
}

const plain_pieces = ["a", "A", "é", "crystal"]

// An accent that's typed apart, invisible characters, and those that are printed as U+FFFD.
const odd_pieces = ["e\u{301}", "\u{200b}", "\u{200e}", "\u{1}", "\u{202e}", "\u{fffd}"]

fn draw_name(edit rng: random.Rng, pieces: [Str]) -> Text {
  List.filled_by(rng.between(1, 2), _ => pieces[rng.below(pieces.size)]).join("")
}

// Whether the reader sees a name on each row of the first table, and never the same one twice.
fn has_distinct_rows(stdout: Str) -> Bool {
  rows = stdout.cut_text("\n\n").0.lines()
  names = rows[1..].map(row => row.cut(' ').0.replace("\u{200b}", "").replace("e\u{301}", "é"))
  not names.has("") and Set.of(names).size == names.size
}

test "each row has a name of its own, and plain ones that differ are accepted" (seed: u64)
    with scenarios {
  var rng = random.new(seed)
  with_tool(() => {
    for _ in 0..20 {
      is_plain = rng.below(3) == 0
      pieces = if is_plain { copy plain_pieces[..] } else { plain_pieces[..] + odd_pieces[..] }
      names = List.filled_by(3, _ => draw_name(edit rng, pieces))
      input =
        small.replace("pll", names[0]).replace("console", names[1]).replace("keypad", names[2])
      printed = run_command("", input: input)
      if is_plain {
        expect (printed.exit_code == 0) == (Set.of(names + ["crystal"]).size == 4)
      }

      expect printed.exit_code == 2
        or (printed.exit_code == 0 and has_distinct_rows(printed.stdout))
    }
  })
}

test "a name that isn't a port's is quoted, and exits with 2" with scenarios {
  name = each("pll", "crystal", "Modem", "modem ", "", "--fit")
  with_tool(() => {
    expect run_command("--keep link --keep '{name}' --keep other", input: rivals)
      == refusal(2, "--keep: no port is named \"{name}\"")
  })
}

test "an unknown name comes after the description's mistakes, and before any search"
    with scenarios {
  blocked = small.replace("2MHz..6MHz", "8MHz..9MHz")
  with_tool(() => {
    expect run_command("--keep x", input: "") == refusal(2, "there's no crystal")
    expect run_command("--keep x", input: blocked) == refusal(2, "--keep: no port is named \"x\"")
    expect run_command("--keep keypad", input: blocked) == run_command("", input: blocked)
  })
}

test "a kept name matches as names do within a description" with scenarios {
  (described, typed) = each(
    ("modém", "mode\u{301}m"),
    ("mode\u{301}m", "modém"),
    ("mo\u{200b}dem", "modem\u{1}"),
    ("-m", "-m"),
  )
  input = rivals.replace("modem", described)
  with_tool(() => {
    printed = run_command("--keep {typed}", input: input)
    expect printed.exit_code == 1 and printed.stdout.contains(" 86.27%  ok\n")
  })
}

test "a closing line prints a name as the tables do, and one setting as one" with scenarios {
  input = "crystal 10\nport a\u{1b}\u{200e}b rate=20 bits=1/1 tolerance=1%"
  with_tool(() => {
    lines = run_command("--fit", input: input).stdout.lines()
    expect lines[5].starts_with("a\u{fffd}b ")
    expect lines[7..].join("\n") == """
      All ports pass together in 0 of 1 shared setting.
      1 port is outside its tolerance.
      a\u{fffd}b passes in 0 of 1 shared setting, and its smallest error is 500000.000000 ppm.
      """
  })
}
