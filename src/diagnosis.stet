// Why a network has no solution.
import printf

pub table Fault  | headline: Str {
  disconnected   | "the network is disconnected"
  unmet_demand   | "the network can't meet demand"
  backward_plant | "a plant would run backward"
  no_convergence | "the calculation didn't converge"
}

// Each reason is a sentence that names the parts of the network to look at.
pub data Diagnosis { fault: Fault, reasons: List<Text> }

// Writes a number for a reason, to six digits.
pub fn number(value: F64) -> Text { printf.format_double(value, 'g', 6) }

pub fn Diagnosis.message(self) -> Text {
  var message = "no solution: {@fault.headline}"
  for reason in @reasons { message.add("\n  {reason}") }
  message
}

pub fn Diagnosis.after(self, first: List<Text>) -> Diagnosis {
  Diagnosis { fault: @fault, reasons: first + @reasons }
}
