import ./drafts
import ./samples { example, refusal, sketch }

const dosed = """
  fluid sea acid; main feed carries sea; main tank carries acid; drain sump air-gap; point a b
  valve inlet feed a; valve outlet a sump; valve dosing tank b; unit 1; mode run
  flow sea from feed to sump; flow acid from tank to sump;
  """

const apart = "; incompatible acid with sea"

expect refusal(example) == "not refused"

test "flows may meet unless their fluids are incompatible" {
  expect refusal(dosed + "pipe b a") == "not refused"
  expect refusal(dosed + "pipe b a" + apart)
    == "an open path would join sea in 'feed' to acid in 'tank', through 'inlet', 'dosing'"
}

test "incompatible flows may run side by side into an air gap, but not into a closed drain" {
  expect refusal(dosed + "pipe b sump" + apart) == "not refused"
  expect refusal(dosed.replace("sump air-gap", "sump carries acid") + "pipe b sump" + apart)
    == "an open path would join sea in 'feed' to acid in 'tank', through 'inlet', 'outlet', 'dosing'"
}

test "a stopped pump doesn't keep two mains apart" {
  expect refusal(dosed + "pipe b sump; pump idle feed tank" + apart)
    == "an open path would join sea in 'feed' to acid in 'tank', with no valve between them"
}

test "a locked-open valve doesn't keep two mains apart, whatever the mode" {
  tied = dosed + "pipe b sump; valve tie feed tank; locked-open tie" + apart
  expect drafts.draft(sketch(tied)) fails Problem {
    line: none,
    message: "an open path would join sea in 'feed' to acid in 'tank', through 'tie'",
  }
}
