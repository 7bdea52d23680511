// Why an option can't be carried out, whether it narrows the report or saves it.
import ./names

// The message names the option that's at fault.
pub data Refusal { message: Text }

pub fn Refusal.new(option: Str, value: Str, reason: Str) -> Refusal {
  Refusal { message: "{option} {names.show(value)}: {reason}" }
}
