// What a run may remove from the folder, and what it leaves there when it's refused or fails.
import server/scenarios { main_host, read_file, run_command, write_file }
import ../main { with_wedge }
import ../samples { example_star, sized_star, star, usual_size }

test "it saves the drawings, and a refused wedge leaves them alone" with scenarios {
  with_wedge(star, () => {
    expect run_command("in out").exit_code == 0
    saved = ["plan", "view"].map(name => read_file("out/{name}.svg") else panic("it was saved"))
    expect saved.all(svg => svg.starts_with("<svg") and svg.contains("Parts by tier"))
    expect saved[0].contains(">Plan<") and saved[1].contains(">View from below<")
    write_file("in", "{star}rise A O B\nlevel A O")
    expect run_command("in out").exit_code == 1
    expect read_file("out/plan.svg") == saved[0] and read_file("out/view.svg") == saved[1]
  })
}

const old_files: List<Text> = [
  "plate3.svg", "plate-1.svg", "plate99999999999999999999.svg", "templates2.svg", "templates10.svg",
  "templates99999999999999999999.svg",
]

const other_files: List<Text> = [
  "plate.svg", "plate-.svg", "plate03.svg", "plate-0.svg", "plate+3.svg", "plate--3.svg",
  "plate3.5.svg", "plate3 copy.svg", "plate3.svg.bak", "plate3.png", "Plate3.svg", "template3.svg",
  "plate7.svg/plate3.svg", "kept/plate3.svg", "templates0.svg", "templates1.svg", "templates02.svg",
  "templates-2.svg", "templates+2.svg", "templates 2.svg", "templates2.svg.bak", "Templates2.svg",
  "templates7.svg/templates2.svg",
]

test "a run with a size removes old plates and templates, and nothing else" with scenarios {
  (ending, exit_code, is_removed) = each(
    ("{usual_size}", 0, true),
    ("", 0, false),
    ("size span 4 tier 40", 1, false),
    ("{usual_size}rise C F", 1, false),
  )
  with_wedge("{example_star}{ending}", () => {
    for name in old_files + other_files + ["plate2.svg"] { write_file("out/{name}", "old") }
    expect run_command("in out").exit_code == Int(exit_code)
    for name in old_files { expect (read_file("out/{name}") is none) == is_removed }
    for name in other_files { expect read_file("out/{name}") == "old" }
    expect (read_file("out/plate2.svg") else "").starts_with(
      if is_removed { "<svg" } else { "old" }
    )
  })
}

test "a save that fails leaves none of the earlier vault's plates" with scenarios {
  with_wedge(sized_star, () => {
    write_file("out/plate0.svg", "old\n")
    write_file("out/plate1.svg/keep.txt", "mine\n")
    write_file("out/plate2.svg", "old\n")
    outcome = run_command("in out")
    expect outcome.exit_code == 2 and outcome.stdout == "" and outcome.stderr.contains("plate1.svg")
    expect read_file("out/plate2.svg")?.starts_with("<svg") == true
    expect read_file("out/plate0.svg") is none and read_file("out/plate1.svg/keep.txt") == "mine\n"
  })
}

// The star makes some of these again, and not others.
const earlier_work: List<Text> = [
  "plate-1.svg", "plate0.svg", "plate1.svg", "plate2.svg", "plate3.svg", "templates.svg",
  "templates2.svg",
]

fn write_earlier_work() {
  for name in earlier_work + ["plan.svg", "view.svg"] { write_file("out/{name}", "old") }
}

fn expect_no_mixture() {
  is_anything_saved = (earlier_work + ["plan.svg", "view.svg"]).any(name => {
    read_file("out/{name}") is some(text) and text != "old"
  })

  expect not (is_anything_saved and earlier_work.any(name => read_file("out/{name}") == "old"))
}

test "whichever change to the disk fails, nothing new is beside earlier work" with scenarios {
  with_wedge(sized_star, () => {
    for changes in 0..1000 {
      write_earlier_work()
      main_host().edit_disk(disk => { disk.failing_changes = [changes] })
      exit_code = run_command("in out").exit_code
      has_failed = main_host().edit_disk(disk => replace(edit disk.failing_changes, []).is_empty())
      expect_no_mixture()
      if not has_failed {
        expect exit_code == 0 and changes > earlier_work.size
        return
      }
    }

    panic("the run never got through")
  })
}

test "a run that's killed or loses power leaves nothing new beside earlier work" with scenarios {
  with_wedge(sized_star, () => {
    write_earlier_work()
    simulate(() => { _ = run_command("in out") })
    expect_no_mixture()
  })
}
