// Why a network has no solution.

pub table Fault  | headline: Str {
  disconnected   | "the network is disconnected"
  unmet_demand   | "the network can't meet demand"
  backward_plant | "a plant would run backward"
  no_convergence | "the calculation didn't converge"
}

// Each reason is a sentence that names the parts of the network to look at.
pub data Diagnosis { fault: Fault, reasons: List<Text> }

pub fn Diagnosis.message(self) -> Text {
  var message = "no solution: {@fault.headline}"
  for reason in @reasons { message.add("\n  {reason}") }
  message
}

// A name is one word, so no name can pass for these words.
pub fn Diagnosis.mentions_max_heat(self) -> Bool {
  @reasons.any(
    reason => reason.ends_with(" its max_heat") or reason.starts_with("the plants' max_heat")
  )
}

pub fn Diagnosis.after(self, first: List<Text>) -> Diagnosis {
  Diagnosis { fault: @fault, reasons: first + @reasons }
}
