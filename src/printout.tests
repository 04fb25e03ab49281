// report.tests has these words, for a report that's the first to draw on the case's random numbers.
test "a case's answer keeps its report, whatever else is printed with it" {
  printout = Printout.of(Incident(:easy, 16), each(none, 3), each(false, true))
  answer = printout.companions[0]
  expect answer.name == "sofa-easy-16-answer.svg"
  expect answer.svg.contains("There is no bell.") and answer.svg.contains("by the other wall.")
}
