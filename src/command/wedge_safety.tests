// The wedge's own file is never replaced or removed. test/run.sh tries that with links.
import server/scenarios { CommandResult, read_file, run_command, write_file }
import ../main { with_wedge }
import ../samples { example_star, pendant, sized_star, star, usual_size }

test "it never saves over the wedge" with scenarios {
  with_wedge(star, () => {
    (name, other) = each(("plan.svg", "view.svg"), ("view.svg", "plan.svg"))
    write_file(name, star)
    stderr = "honeycomb: saving {name} would overwrite the wedge\n"
    expect run_command("{name} .") == CommandResult { exit_code: 1, stderr }
    expect read_file(name) == star and read_file(other) is none
  })
}

test "a wedge that's named as a drawing in the folder is refused" with scenarios {
  with_wedge(star, () => {
    write_file("out/view.svg", star)
    stderr = "honeycomb: saving view.svg would overwrite the wedge\n"
    expect run_command("out/view.svg out") == CommandResult { exit_code: 1, stderr }
    expect read_file("out/view.svg") == star and read_file("out/plan.svg") is none
  })
}

test "it never saves a plate or the templates over the wedge" with scenarios {
  (name, text) = (each("plate-1.svg", "templates.svg"), "{pendant}size edge 20 tier 12.5")
  with_wedge(text, () => {
    write_file(name, text)
    stderr = "honeycomb: saving {name} would overwrite the wedge\n"
    expect run_command("{name} .") == CommandResult { exit_code: 1, stderr }
    expect read_file(name) == text and read_file("plan.svg") is none
  })
}

test "it never saves a later page of templates over the wedge" with scenarios {
  text = "{star}size edge 150 tier 150"
  with_wedge(text, () => {
    write_file("templates2.svg", text)
    stderr = "honeycomb: saving templates2.svg would overwrite the wedge\n"
    expect run_command("templates2.svg .") == CommandResult { exit_code: 1, stderr }
    expect read_file("templates2.svg") == text and read_file("plan.svg") is none
  })
}

test "a wedge that's named as an old plate is refused, but only if it has a size" with scenarios {
  with_wedge(star, () => {
    write_file("out/plate8.svg", "old")
    write_file("out/plate9.svg", "{star}{usual_size}")
    stderr = "honeycomb: removing the old plate9.svg would remove the wedge\n"
    expect run_command("out/plate9.svg out") == CommandResult { exit_code: 1, stderr }
    expect read_file("out/plate8.svg") == "old" and read_file("out/plan.svg") is none

    write_file("out/plate9.svg", star)
    expect run_command("out/plate9.svg out").exit_code == 0 and read_file("out/plate9.svg") == star
  })
}

test "a wedge that's named as an old page of templates is refused" with scenarios {
  with_wedge(star, () => {
    write_file("out/templates2.svg", sized_star)
    stderr = "honeycomb: removing the old templates2.svg would remove the wedge\n"
    expect run_command("out/templates2.svg out") == CommandResult { exit_code: 1, stderr }
    expect read_file("out/templates2.svg") == sized_star and read_file("out/plan.svg") is none
  })
}

test "a wedge whose name only looks like a page's is built, and left as it was" with scenarios {
  text = "{example_star}size edge 150 tier 40\n"
  with_wedge(example_star, () => {
    write_file("out/templates1.svg", text)
    write_file("out/templates9.svg", "old\n")
    stdout = """
      {run_command("in plain").stdout}
      Plates, in mm: edge 150.0, tier 40.0, board 744.3 by 744.3
      plate  level     cut  loose
          2   80.0     0.0      0
          1   40.0  2400.0      0
          0    0.0  2400.0      0

      """
    expect run_command("out/templates1.svg out") == CommandResult { stdout }
    expect read_file("out/templates1.svg") == text and read_file("out/templates9.svg") is none
    for name in ["templates.svg", "templates2.svg"] {
      expect read_file("out/{name}")?.starts_with("<svg") == true
    }
  })
}
