// These tests run the real main on a simulated machine. So do those in command/, which has a file
// for each rule or group of rules.
import server/scenarios { CommandResult, read_file, run_command, write_file }
import ./samples { dome, dome_report, example_star, grid, room, room_report, star }

// Puts the text in the file "in".
pub fn with_wedge(text: Str, scene: fn()) {
  scenarios.run(main, autostart: false, files: [("in", text)], scene)
}

test "it prints the parts by tier, and which heights were free" with scenarios {
  with_wedge(example_star, () => {
    stdout = """
      16 cells in 2 tiers

      Parts by tier
      tier  N45  B90  all
         2    8    -    8
         1    -    8    8
       all    8    8   16

      N  niche: a hood that closes at one high corner
      B  bracket: a fan that spreads from one low corner

      Heights, in tiers above F
      O  2  chosen freely, from 1 to 2
      A  1  fixed
      B  1  fixed
      C  1  fixed
      D  1  fixed
      F  0  fixed

      """
    expect run_command("in out") == CommandResult { stdout }
  })
}

test "a gap is reported, and a point that isn't a corner has no height" with scenarios {
  with_wedge("{grid.replace("square O A B C", "")}point Z = G E", () => {
    stdout = run_command("in out").stdout
    expect stdout.starts_with("8 cells in 1 tier, with 1 opening\n") and not stdout.contains("Z")
  })
}

test "the dome and the room have their usual reports" with scenarios {
  (example, stdout) = each((dome, dome_report), (room, room_report))
  with_wedge(example, () => { expect run_command("in out") == CommandResult { stdout } })
}

test "a mirrored cove slants the other way" with scenarios {
  text = """
    symmetry 1
    mirror E
    point A = O E
    point B = O NE
    point C = A NE
    rhombus O A C B
    rise C A
    rise B O
    level A O
    """
  with_wedge(text, () => {
    stdout = """
      2 cells in 1 tier

      Parts by tier
      tier  C45  C135  all
         1    1     1    2
       all    1     1    2

      C  cove: a curve from one low edge to one high edge

      Heights, in tiers above C
      O  1  fixed
      A  1  fixed
      B  0  fixed
      C  0  fixed

      """
    expect run_command("in out") == CommandResult { stdout }
  })
}

test "contradictory markings exit with 1, and name the edges" with scenarios {
  with_wedge("{star}rise A O\nlevel B O", () => {
    stderr = """
      honeycomb: contradictory markings: these edges would put A above itself
        line 9: A rises to O
        line 10: O is level with B
        symmetry: B is as high as A

      """
    expect run_command("in out") == CommandResult { exit_code: 1, stderr }
  })
}

test "a refusal gives its reason, and nothing is saved" with scenarios {
  (text, reason) = each(
    ("{star}rise A O\nlevel B O\nheight O 9", "these edges would put A above itself"),
    ("{star}rise A O\nheight C 0\nheight O 2\nheight B 2", "line 12: B has height 2"),
    (
      "symmetry 8\npoint A = O E\npoint B = A N\npoint C = O N\nsquare O C B A",
      "a copy of cell O A B C (line 5) overlaps",
    ),
  )
  with_wedge(text, () => {
    outcome = run_command("in out")
    expect outcome.exit_code == 1 and outcome.stdout == "" and outcome.stderr.contains(reason)
    expect read_file("out/plan.svg") is none and read_file("out/view.svg") is none
  })
}

test "a file or a command line that can't be read exits with 2" with scenarios {
  with_wedge(star, () => {
    expect run_command("x out")
      == CommandResult { exit_code: 2, stderr: "honeycomb: \"x\": no such file or folder\n" }
    write_file("binary", [u8(255), 254])
    expect run_command("binary out").exit_code == 2
    expect run_command("").exit_code == 2
    expect run_command("--help").stdout.contains("usage")
  })
}

const examples = embed "../examples/"

test "every example but the contradiction makes a vault" with scenarios {
  (name, contents) = examples[each(0..examples.size)]
  with_wedge(contents.utf8_lossy(), () => {
    expect run_command("in out").exit_code == if name == "contradiction.wedge" { 1 } else { 0 }
  })
}

// Changes one word for another of the file's, which gets past the parser far more often than a
// changed byte does.
test "a damaged wedge is built or refused, and never crashes" (place: u16, other: u16)
    with scenarios {
  text = "{star}mirror E\ncenter O O\nrise F C\nlevel C A\nsize span 5 tier 4.5"
  var words = "{text}{each("", "\nheight O 2\nheight B 1")}".replace("\n", " \n ").split(' ').list()
  words[Int(place) % words.size] = words[Int(other) % words.size]
  with_wedge(words.join(" "), () => {
    outcome = run_command("in out")
    expect outcome.exit_code is 0 | 1
    expect (outcome.exit_code == 0) == (read_file("out/view.svg") is not none)
  })
}
