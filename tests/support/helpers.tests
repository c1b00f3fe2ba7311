// The constants, views and checks that several files of tests use.
import bands { Band, Bands, RefusedStep, Refusal, Report, Step }

pub const lowest = Int.min_value()
pub const highest = Int.max_value()

pub fn lines(report: Report) -> List<Text> {
  report.changed.map(change => "changed {change}")
    + report.entered.map(stretch => "entered {stretch}")
    + report.left.map(stretch => "left {stretch}")
}

pub fn layout(scale: Bands) -> Text {
  scale.all.map(band => "{band.name} {band.low}-{band.high}").join(", ")
}

// The places that are locked.
pub fn locks(all: [Band]) -> List<Int> {
  all.filter(band => band.is_low_locked).map(band => band.low)
}

// Makes a revision that has to succeed, just as its preview says. `reported` is its whole report.
pub fn revised(start: Bands, revision: [Step], reported: [Str]) -> Bands {
  var scale = copy start
  preview = scale.preview(revision)
  expect scale == start
  report = scale.revise(revision)
  expect report == preview.report and scale == preview.scale
  expect lines(report) == reported.map(line => copy line)
  scale
}

pub fn expect_refused(start: Bands, revision: [Step], step: Int, refusal: Refusal) {
  var scale = copy start
  expected = RefusedStep { step, refusal }
  expect scale.preview(revision) fails expected
  expect scale.revise(revision) fails expected
  expect scale == start
}
