// These tests break each rule on purpose, which the requests never do.
import ./controller { Conditions }
import ./helpers { asking }

// Returns whether the rules allow an edit to a log in which the television has just been cut.
fn is_allowed(make_edit: fn(edit CutoffLog, Cutoff)) -> Bool {
  var box = Controller(), before = CutoffLog()
  step = box.step(10, Conditions { sunshine: 0, demands: asking(tv: 1) }, [:off; 6])
  some(:cut(cutoff)) = step.switchings[Int(Outlet.tv)] else panic("the order cuts it")
  before.record(:tv, 10, :cut(cutoff))
  before.record_evidence(10, Health { panel: none, battery: none })

  var after = copy before, tx = saved_state.fake_tx("", Moment.epoch())
  make_edit(edit after, cutoff)
  guard_rules(before, after, box, edit tx)
  tx.broken_rule is none
}

test "a cutoff can't be recorded twice, invented, or ended while the outlet is off" {
  expect is_allowed((_, _) => {})
  expect not is_allowed((log, cutoff) => log.record(:tv, 11, :cut(cutoff)))
  expect not is_allowed((log, cutoff) => log.record(:fan, 11, :cut(cutoff)))
  expect not is_allowed((log, _) => log.record(:tv, 11, :restored))
}

test "a cutoff can't be changed or removed" {
  expect not is_allowed((log, cutoff) => log.cutoffs.put(("tv", 10), Cutoff {
    ..cutoff,
    cause: :floor,
  }))

  expect not is_allowed((log, _) => log.cutoffs.remove(("tv", 10)))
  expect not is_allowed((log, _) => log.evidence.remove(10))
}
