// The files that a run saves, each with its name.
import ./plan_drawing
import ./plate_drawing
import ./plates { Stack }
import ./report
import ./scale { Scale }
import ./sheet
import ./tally { Tally }
import ./templates
import ./vault { Vault }
import ./view

// A tall vault has too many plates to hold at once, so each is only drawn when its text is needed.
type Contents = drawn(Text) | plate(read Stack, Int)

pub type File { pub readonly name: Text, contents: Contents }

pub fn File.into_text(take self) -> Text {
  match take @contents {
    :drawn(text) => text
    :plate(stack, plate) => plate_drawing.draw(stack, plate)
  }
}

// In the order that they're saved. Only a wedge with a size has a stack.
pub fn list(vault: Vault, tally: Tally, stack: Stack?) -> List<File> {
  sized = stack else return drawing_files(vault, tally, none)
  drawing_files(vault, tally, sized.scale) + template_files(tally, sized.scale) + plate_files(sized)
}

fn drawing_files(vault: Vault, tally: Tally, real_size: Scale?) -> List<File> {
  summary = report.summary(vault, tally)
  plan = sheet.compose(plan_drawing.draw(vault), summary, tally)
  view = sheet.compose(view.draw(vault, real_size), summary, tally)
  [
    File { name: "plan.svg", contents: :drawn(plan) },
    File { name: "view.svg", contents: :drawn(view) },
  ]
}

fn template_files(tally: Tally, scale: Scale) -> List<File> {
  pages = templates.draw(tally, scale)
  List.filled_by(pages.size, i => {
    File { name: templates.file_name(i + 1), contents: :drawn(pages[i]) }
  })
}

fn plate_files(stack: Stack) -> List<File> {
  stack.numbers().map(plate => {
    File { name: plates.file_name(plate), contents: :plate(stack, plate) }
  })
}

// Whether a run with some size could have made a file of this name, besides the two drawings.
pub fn is_plate_or_template(name: Str) -> Bool {
  plates.is_file_name(name) or templates.is_file_name(name)
}
