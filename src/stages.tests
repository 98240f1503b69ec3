// Takes a wedge's text through the program's stages, for tests that don't need the whole command.
import ./plan { Plan }
import ./vault { Vault }
import ./wedge

pub fn plan_of(text: Str) -> Plan { plan.repeat(wedge.parse(text)) }

pub fn vault_of(text: Str) -> Vault { vault.raise(plan_of(text)) }

// Why the wedge makes no vault, or "accepted".
pub fn verdict(text: Str) -> Text {
  _ = vault_of(text) catch refusal { return refusal.message }
  "accepted"
}
