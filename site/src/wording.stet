// What the page says about gates and moves.
import ./plan { Gate }

pub fn gate_name(gate: Gate) -> Text {
  match gate.kind {
    :gap => "Gap"
    :current => "Current"
    :shell(_) => "Shell"
  }
}

pub fn gate_need(gate: Gate) -> Text {
  match gate.kind {
    :gap => "up to {gate.width}"
    :current => "exactly {gate.width}"
    :shell(letter) => "{Char(letter)}, up to {gate.width}"
  }
}
