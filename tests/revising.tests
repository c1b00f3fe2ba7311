// What the examples of revisions expect, from any scale.
import bands { Bands, RefusedStep, Refusal, Report, Step }

// Makes a revision that has to succeed, just as its preview says. `reported` is its whole report.
pub fn revised(start: Bands, revision: [Step], reported: [Str]) -> Bands {
  var scale = copy start
  preview = scale.preview(revision)
  expect scale == start
  report = scale.revise(revision)
  expect report == preview.report and scale == preview.scale
  expect lines(report) == reported.map(line => copy line)
  scale
}

pub fn expect_refused(start: Bands, revision: [Step], step: Int, refusal: Refusal) {
  var scale = copy start
  expected = RefusedStep { step, refusal }
  expect scale.preview(revision) fails expected
  expect scale.revise(revision) fails expected
  expect scale == start
}

pub fn lines(report: Report) -> List<Text> {
  report.changed.map(change => "changed {change}")
    + report.entered.map(stretch => "entered {stretch}")
    + report.left.map(stretch => "left {stretch}")
}

pub fn layout(scale: Bands) -> Text {
  scale.all.map(band => "{band.name} {band.low}-{band.high}").join(", ")
}
