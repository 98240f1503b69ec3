// Takes a wedge's text through the program's stages, for tests that don't need the whole command.
import ./plan { Plan }
import ./plate_drawing
import ./plates { Stack }
import ./report
import ./scale { Scale }
import ./vault { Vault }
import ./wedge

pub fn plan_of(text: Str) -> Plan { plan.repeat(wedge.parse(text)) }

pub fn vault_of(text: Str) -> Vault { vault.raise(plan_of(text)) }

// Why the wedge makes no vault, or "accepted".
pub fn verdict(text: Str) -> Text {
  _ = vault_of(text) catch refusal { return refusal.message }
  "accepted"
}

// The report, and the text of each plate's file, at the usual size.
pub fn work_for(built: Vault) -> (Text, List<Text>) {
  stack = Stack(built, Scale { edge: 300, tier: 400 })
  (
    report.write(built, built.tally(), stack),
    stack.numbers().map(plate => plate_drawing.draw(stack, plate)),
  )
}
