// Runs invented lines both in the library and in a plain model, and compares all that they report.

import /sewline { Line, OperatorReport }
import /src/balance { Handover }
import /src/crew { BadTakeOff }
import /src/scenarios { Scenario, extreme_scenario, scenario }
import ./model { Model }

fn expect_agreement(line: Line, model: Model) {
  expect line.now_ms() == model.now_ms and line.is_idle() == (model.ms_to_next_event() is none)
  for who, report in line.operators() {
    expect OperatorReport { ..report, bundle: report.bundle.map(_ => 0) } == model.operator(who)
  }

  for account in line.accounts() { expect account.now == model.whereabouts(account.label) }
  expect line.piles() == model.piles() and line.fault_counts() == model.fault_counts()
  expect line.machines() == model.machines() and line.operations() == model.operations()
  expect line.defects() == model.defects
  expect line.handovers().map(handover => Handover { ..handover, bundle: 0 }) == model.handovers
}

// Runs both to a moment, and stops to compare them at each event and halfway to it.
fn run_both(edit line: Line, edit model: Model, end_ms: Int) {
  while model.now_ms < end_ms {
    left_ms = end_ms - model.now_ms
    step_ms = min(left_ms, model.ms_to_next_event() else left_ms)
    for ms in [step_ms / 2, step_ms - step_ms / 2] {
      line.run_for(ms)
      model.pass(ms)
      expect_agreement(line, model)
    }
  }
}

fn delivered(story: Scenario) -> (Line, Model) {
  var line = Line.new(story.plan), model = Model.new(story.plan)
  for call in story.calls() {
    run_both(edit line, edit model, call.at_ms())
    match call {
      :cut(delivery) => {
        line.cut(delivery.label.lot, delivery.label.part, delivery.count)
        model.cut(delivery.label, delivery.count)
      }
      :take_off(off) => {
        var refusal: BadTakeOff? = none
        line.take_off(off.operator, off.operation) catch reason { refusal = reason }
        expect refusal == model.take_off(off.operator, off.operation)
      }
    }

    expect_agreement(line, model)
  }

  (line, model)
}

test "the line agrees with a plain model at every event, and between events" (seed: Int) {
  var (line, model) = delivered(scenario(seed))
  var unwatched = copy line
  while model.ms_to_next_event() is some(ms) { run_both(edit line, edit model, model.now_ms + ms) }

  unwatched.run_until_idle()
  expect_agreement(unwatched, model)
}

test "they agree with the plan's numbers at the ends of their ranges" (seed: Int) {
  var (line, model) = delivered(extreme_scenario(seed))
  line.run_until_idle()
  while model.ms_to_next_event() is some(ms) { model.pass(ms) }
  expect_agreement(line, model)
}
