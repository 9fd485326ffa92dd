import ./worked_example { village, village_answer }

test "an answer that fails the audit gets a diagnosis" {
  var wrong = village_answer()
  wrong.buildings[0].heat += 1.0
  expect audited(village(), wrong) fails Diagnosis {
    fault: :no_convergence,
    reasons: ["the best answer found is out of tolerance at building school"],
  }
}
