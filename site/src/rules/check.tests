import ./helpers { checked, squall_at_six, wait_until }
import ./network { close, open }
import ./shift { Shift }
import ./timing

fn verdicts(shift: Shift, steps: [Step]) -> List<Verdict> {
  check = checked(shift, steps)
  List.filled_by(steps.size, index => check.verdict(index))
}

test "a step that brings customers back names the tightest of the lines that it loads" {
  (shift, steps) = (squall_at_six(), [open(:q4), close(:t4), open(:q2), close(:qb)])
  expect verdicts(shift, steps)
    == [:no_change, :brings_back(600, :mb, 395), :no_change, :brings_back(470, :q1, 40)]
  check = checked(shift, steps)
  expect check.can_run() and timing.saving(shift, check.passed) == 62_190
}

test "of lines with the same amps to spare, the one that carries most is named" {
  // AB, A4 and T6 each have 55 A to spare.
  expect verdicts(squall_at_six(), [open(:h4), close(:t6)])
    == [:cuts_off(820), :brings_back(820, :ab, 395)]
}

test "the steps after one that would energize a suspect are unchecked" {
  steps = [close(:qb), open(:q2), close(:t6)]
  expect verdicts(squall_at_six(), steps)
    == [:marked(:may_be_faulted(:chapel_street)), :unchecked, :unchecked]
  expect not checked(squall_at_six(), steps).can_run()
}

test "each step is checked in the town that the earlier ones leave" {
  (shift, start) = (squall_at_six(), [open(:q4), close(:t4)])
  expect verdicts(shift, start + [close(:t3)])[2]
    == :marked(:unsafe(:joins_sources(:harbor_substation, :mill_substation)))
  expect verdicts(shift, start + [open(:h5), close(:t3)])[2..]
    == [:cuts_off(390), :marked(:unsafe(:overloads(:mb, 455)))]
  expect verdicts(shift, start + [open(:q5), close(:t3)])[2..]
    == [:cuts_off(290), :brings_back(290, :h5, 125)]
}

test "the interlock's reason comes before a suspect" {
  var shift = squall_at_six()
  shift.send_crew(:chapel_street)
  wait_until(edit shift, 11)
  expect verdicts(shift, [close(:qb)]) == [:marked(:unsafe(:endangers_crew(:chapel_street)))]
}

test "a repeated step finds its switch in position" {
  expect verdicts(squall_at_six(), [open(:qb), open(:h5), open(:h5), close(:h5)])
    == [:in_position, :cuts_off(390), :in_position, :brings_back(390, :h5, 60)]
}

test "an empty draft can't be run" { expect not checked(squall_at_six(), []).can_run() }
