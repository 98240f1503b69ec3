// The command itself. Only this module reads, saves or prints anything.
import cli
import file_details
import io
import ./plan
import ./plan_drawing
import ./plate_drawing
import ./plates { Stack }
import ./report
import ./scale
import ./sheet
import ./templates
import ./vault
import ./view
import ./wedge { Refusal }

// Builds a muqarnas vault from one wedge of its plan, draws it, and prints its parts and heights.
data Options {
  wedge: cli.File,   // the wedge's points, cells, markings and size
  folder: cli.File,  // where to save the plan and the view, and any plates and templates
}

Options is cli.Cli { wedge as "WEDGE", folder as "FOLDER" }

fn build(options: Options) {
  // Nothing is saved unless the wedge has made a vault, and nothing is touched if it's refused.
  claim before io.save(_, _, _) { vault.raise returned _ }
  claim if fails Refusal(_) {
    io.save never called and io.make_folders never called and io.remove never called
  }

  // Only a run with a size removes anything, and only what it found to be stale.
  claim before io.remove(path, _) {
    (scale.of returned some(_)) and any stale_files(_, _) returned found {
      any name in found { identical(path, path_in(options.folder.path(), name)) }
    }
  }

  // It saves nothing until all of that is gone.
  claim before io.save(_, _, _) {
    (scale.of returned none) or any stale_files(searched, _) returned found {
      identical(searched, options.folder.path()) and every name in found {
        any io.remove(path, _) returned _ { identical(path, path_in(options.folder.path(), name)) }
      }
    }
  }

  claim never uses files except [files.read, io.make_folders, io.save, io.remove]

  (input, folder) = (options.wedge.path(), options.folder.path())
  built = vault.raise(plan.repeat(wedge.parse(io.read_text(input))))
  real_size = scale.of(built.plan)
  stack = real_size.map(real => Stack(built, real))
  tally = built.tally()
  summary = report.summary(built, tally)
  drawings = [("plan.svg", plan_drawing.draw(built)), ("view.svg", view.draw(built, real_size))]
  pages = real_size.map(real => templates.draw(tally, real)) else []
  var names = drawings.map(((name, _)) => "{name}")
  if stack is some(sized) {
    names.append(List.filled_by(pages.size, i => templates.file_name(i + 1)))
    names.append(sized.numbers().map(plate => plates.file_name(plate)))
  }

  for name in names {
    if io.is_same_file(input, "{folder}/{name}") {
      fail Refusal { message: "saving {name} would overwrite the wedge" }
    }
  }

  stale = if stack is none { List<Text>() } else { stale_files(folder, input) }

  // Even those that will be made again go first, or a failure could leave them beside new ones.
  io.make_folders(folder)
  for done, name in stale {
    invariant every gone in stale[..done] {
      any io.remove(path, _) returned _ { identical(path, path_in(folder, gone)) }
    }

    io.remove(path_in(folder, name))
  }

  for (name, picture) in drawings {
    io.save("{folder}/{name}", sheet.compose(picture, summary, tally))
  }

  if stack is some(sized) {
    for i, page in pages { io.save("{folder}/{templates.file_name(i + 1)}", page) }

    // A tall vault has too many plates to hold at once, so each is drawn as it's saved.
    for plate in sized.numbers() {
      io.save("{folder}/{plates.file_name(plate)}", plate_drawing.draw(sized, plate))
    }
  }

  io.write_stdout(report.write(built, tally, stack))
}

fn path_in(folder: Path, name: Str) -> Path { "{folder}/{name}" }

fn is_plate_or_template(name: Str) -> Bool {
  plates.is_file_name(name) or templates.is_file_name(name)
}

// The files in the folder that are named as plates or templates.
fn stale_files(folder: Path, input: Path) -> List<Text> {
  claim if succeeds {
    every name in result { is_plate_or_template(name) }
  }

  claim if succeeds {
    every io.list(_) returned listed {
      every entry in listed {
        entry.stat.kind is :folder or not is_plate_or_template(entry.name) or result.has(entry.name)
      }
    }
  }

  entries = io.list(folder) catch io.Error { reason: :missing, .. } { return [] }
  var stale = List<Text>()
  for entry in entries {
    if entry.stat.kind is :folder or not is_plate_or_template(entry.name) { continue }
    if is_wedge(entry, input) {
      fail Refusal { message: "removing the old {entry.name} would remove the wedge" }
    }

    stale.push(entry.name)
  }

  stale
}

// Whether the entry is the wedge's file, or the link that the wedge was named by. Removing a link
// leaves its target alone, so the entry isn't followed.
fn is_wedge(entry: io.Entry, input: Path) -> Bool {
  for follow in [true, false] {
    file = file_details.metadata(input, follow) else continue
    if file.device == entry.stat.device and file.inode == entry.stat.inode { return true }
  }

  false
}

fn main() -> u8 {
  options = cli.read<Options>("honeycomb") catch e { return cli.report(e) }
  build(options) catch e {
    match e {
      Refusal(refusal) => {
        io.print_error("honeycomb: {refusal.message}")
        return 1
      }
      io.Error(error) => return io.report(2, "honeycomb: {error}")
    }
  }

  0
}
