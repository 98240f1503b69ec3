// The command itself. Only this module reads, saves or prints anything.
import cli
import file_details
import io
import ./outputs { File, is_plate_or_template }
import ./plan
import ./plates { Stack }
import ./report
import ./scale
import ./vault
import ./wedge { Refusal }

// Builds a muqarnas vault from one wedge of its plan, draws it, and prints its parts and heights.
data Options {
  wedge: cli.File,   // the wedge's points, cells, markings and size
  folder: cli.File,  // where to save the plan and the view, and any plates and templates
}

Options is cli.Cli { wedge as "WEDGE", folder as "FOLDER" }

fn build(options: Options) {
  // Nothing is saved unless the wedge has made a vault, and nothing is touched if it's refused.
  claim before io.save(_, _, _) { vault.raise returned _ }
  claim if fails Refusal(_) {
    io.save never called and io.make_folders never called and io.remove never called
  }

  // Only a run with a size removes anything, and only the old plates and templates that it found.
  claim before io.remove(path, _) {
    (scale.of returned some(_)) and any old_plates_and_templates(_) returned found {
      any entry in found { identical(path, path_in(options.folder.path(), entry.name)) }
    }
  }

  // It saves nothing until all of those are gone.
  claim before io.save(_, _, _) {
    (scale.of returned none) or any old_plates_and_templates(searched) returned found {
      identical(searched, options.folder.path()) and every entry in found {
        any io.remove(path, _) returned _ {
          identical(path, path_in(options.folder.path(), entry.name))
        }
      }
    }
  }

  claim never uses files except [files.read, io.make_folders, io.save, io.remove]

  (input, folder) = (options.wedge.path(), options.folder.path())
  built = vault.raise(plan.repeat(wedge.parse(io.read_text(input))))
  tally = built.tally()
  stack = scale.of(built.plan).map(real_size => Stack(built, real_size))
  to_save = outputs.list(built, tally, stack)

  // The wedge needs both guards. A run saves files that it doesn't remove, such as the plan, and
  // removes files that it doesn't save, such as a taller vault's top plate. And a save follows a
  // link, where a removal takes the link itself.
  refuse_to_save_over(input, folder, to_save)
  to_remove = if stack is none { List<io.Entry>() } else { old_plates_and_templates(folder) }
  refuse_to_remove(input, to_remove)

  io.make_folders(folder)
  remove_all(folder, to_remove)
  for file in take to_save { io.save(path_in(folder, file.name), file.into_text()) }
  io.write_stdout(report.write(built, tally, stack))
}

fn path_in(folder: Path, name: Str) -> Path { "{folder}/{name}" }

// This includes those that will be made again, or a failed run could leave them beside new ones.
fn old_plates_and_templates(folder: Path) -> List<io.Entry> {
  claim if succeeds {
    every entry in result { is_plate_or_template(entry.name) }
  }

  claim if succeeds {
    every io.list(_) returned listed {
      every entry in listed {
        entry.stat.kind is :folder or not is_plate_or_template(entry.name) or result.has(entry)
      }
    }
  }

  entries = io.list(folder) catch io.Error { reason: :missing, .. } { return [] }
  entries.filter(entry => entry.stat.kind is not :folder and is_plate_or_template(entry.name))
}

fn remove_all(folder: Path, entries: [io.Entry]) {
  for done, entry in entries {
    invariant every gone in entries[..done] {
      any io.remove(path, _) returned _ { identical(path, path_in(folder, gone.name)) }
    }

    io.remove(path_in(folder, entry.name))
  }
}

fn refuse_to_save_over(input: Path, folder: Path, files: [File]) {
  for file in files {
    if io.is_same_file(input, path_in(folder, file.name)) {
      fail Refusal { message: "saving {file.name} would overwrite the wedge" }
    }
  }
}

fn refuse_to_remove(input: Path, entries: [io.Entry]) {
  for entry in entries {
    if is_wedge(entry, input) {
      fail Refusal { message: "removing the old {entry.name} would remove the wedge" }
    }
  }
}

// Whether the entry is the wedge's file, or the link that the wedge was named by. Removing a link
// leaves its target alone, so the entry isn't followed.
fn is_wedge(entry: io.Entry, input: Path) -> Bool {
  for follow in [true, false] {
    file = file_details.metadata(input, follow) else continue
    if file.device == entry.stat.device and file.inode == entry.stat.inode { return true }
  }

  false
}

fn main() -> u8 {
  options = cli.read<Options>("honeycomb") catch e { return cli.report(e) }
  build(options) catch e {
    match e {
      Refusal(refusal) => {
        io.print_error("honeycomb: {refusal.message}")
        return 1
      }
      io.Error(error) => return io.report(2, "honeycomb: {error}")
    }
  }

  0
}
