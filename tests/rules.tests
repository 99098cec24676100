// Tries the rules in NOTES.md on invented lines, through the calls that a planner has.

import /sewline { Line, Practice }
import /src/balance { Tolerance }
import /src/ledger { Label, Lot }
import /src/plan { Part }
import /src/samples { per_garment }
import /src/scenarios { Delivery, Scenario, TakeOff, play, scenario }
import /src/worker { Activity }

// Lets no more than `slice_ms` pass in one call, until the last cut or take-off has been made.
fn played(story: Scenario, slice_ms: Int = 1_000_000) -> Line {
  var line = Line.new(story.plan)
  for call in story.calls() {
    while line.now_ms() < call.at_ms() { line.run_for(min(slice_ms, call.at_ms() - line.now_ms())) }
    call.make_on(edit line)
  }

  line.run_until_idle()
  line
}

fn pieces_cut(story: Scenario, label: Label) -> Int {
  story.deliveries.filter(delivery => delivery.label == label).sum(delivery => delivery.count)
}

fn garments_possible(story: Scenario, lot: Lot) -> Int {
  var garments = pieces_cut(story, Label { lot, part: :body })
  for operation in story.plan.operations {
    :join(join) = operation.task else continue
    garments = min(garments, pieces_cut(story, Label { lot, part: join.part }) / join.per_garment)
  }

  garments
}

test "each lot makes just the garments that it has all the parts for" (seed: Int) {
  story = scenario(seed)
  line = played(story)
  for account in line.accounts() {
    expect account.cut == pieces_cut(story, account.label)
    expect account.now.piled == 0 and account.now.in_hand == 0
    if account.label.part == :body {
      expect account.now.finished == garments_possible(story, account.label.lot)
    }
  }

  expect line.accounts().sum(account => account.cut)
    == story.deliveries.sum(delivery => delivery.count)
  expect line.accounts().sum(account => account.now.finished) == line.finished_garments()
  expect line.fault_counts().awaiting_repair == 0
}

test "when whole garments are cut, each piece earns one credit at each of its operations" (
  seed: Int,
) {
  var story = scenario(seed)
  story.deliveries = story.deliveries.flat_map(delivery => {
    parts = Part.all.filter(
      part => part == :body or story.plan.operations.any(operation => operation.joins(part))
    )
    parts.map(part => Delivery {
      ..delivery,
      label: Label { lot: delivery.label.lot, part },
      count: delivery.count * per_garment(story.plan, part),
    })
  })

  line = played(story)
  garments = story.deliveries
    .filter(delivery => delivery.label.part == :body)
    .sum(delivery => delivery.count)
  expect line.finished_garments() == garments and line.fault_counts().hidden == 0

  practice = line.operators().flat_map(report => report.practice)
  for at, operation in story.plan.operations {
    credited =
      practice.filter(record => record.operation == at).sum(record => record.pieces_credited)
    expect credited == garments * per_garment(story.plan, operation.part)
  }
}

// Returns the pieces that wait in front of each operation, and those that the accounts have
// waiting.
fn work_waiting(line: Line) -> List<Int> {
  in_accounts = line.accounts().sum(account => account.now.piled + account.now.unmatched)
  line.piles().map(pile => pile.ready + pile.unmatched) + [in_accounts]
}

test "only sewing makes work pile up, and cutting never does" (seed: Int) {
  story = scenario(seed)
  var line = Line.new(story.plan)
  for delivery in story.deliveries {
    line.run_for(delivery.at_ms - line.now_ms())
    before = work_waiting(line)
    line.cut(delivery.label.lot, delivery.label.part, delivery.count)
    for at, pieces in work_waiting(line) { expect pieces <= before[at] }
  }
}

test "work only passes to a trained operator who is later in the chain" (seed: Int) {
  story = scenario(seed)
  line = played(story)
  for handover in line.handovers() {
    expect handover.giver < handover.taker
    expect story.plan.operators[handover.taker].skills.any(
      skill => skill.operation == handover.operation
    )
    expect handover.pieces_done < handover.pieces and 0.0 <= handover.point < 1.0
  }
}

test "an operator's timesheet covers all of the time" (seed: Int) {
  line = played(scenario(seed))
  for report in line.operators() {
    time = report.time
    idle_ms = time.waiting_ms + time.walking_ms + time.taking_over_ms
    expect idle_ms + time.sewing_ms + time.repairing_ms == line.now_ms()
  }
}

test "the machines' times and pieces add up to the operators', even in the middle of the work" (
  seed: Int,
) {
  story = scenario(seed)
  var line = Line.new(story.plan)
  for delivery in story.deliveries {
    line.cut(delivery.label.lot, delivery.label.part, delivery.count)
  }

  while not line.is_idle() {
    line.run_for(1777)
    (machines, operators) = (line.machines(), line.operators())
    expect machines.sum(machine => machine.working_ms)
      == operators.sum(report => report.time.sewing_ms + report.time.repairing_ms)
    expect machines.sum(machine => machine.pieces_credited)
      == operators.sum(report => report.practice.sum(record => record.pieces_credited))
  }
}

test "it makes no difference how the time is sliced" (seed: Int) {
  story = scenario(seed)
  (whole, sliced) = (played(story), played(story, each(250, 333)))
  expect sliced.now_ms() == whole.now_ms() and sliced.operators() == whole.operators()
  expect sliced.handovers() == whole.handovers() and sliced.defects() == whole.defects()
  expect sliced.accounts() == whole.accounts() and sliced.piles() == whole.piles()
  expect sliced.machines() == whole.machines() and sliced.operations() == whole.operations()

  tolerance = Tolerance { mean_shift: 0.5, waiting_share: 0.5, pile_growth: 3 }
  for from_ms in [0, whole.now_ms() / 3] {
    for to_ms in [whole.now_ms() / 2, whole.now_ms()] {
      expect sliced.balance(from_ms, to_ms, tolerance) == whole.balance(from_ms, to_ms, tolerance)
    }
  }
}

test "the invented lines do reach handovers, repairs, escapes and shortages" {
  lines = List.filled_by(100, seed => played(scenario(seed)))
  expect lines.count(line => line.handovers().any(handover => handover.pieces_done > 0)) >= 10
  expect lines.count(line => line.handovers().any(handover => handover.is_repair)) >= 5
  expect lines.count(line => line.fault_counts().escaped > 0) >= 10
  expect lines.count(line => line.piles().any(pile => pile.unmatched > 0)) >= 10
}

test "the invented lines do reach each activity at a spare" {
  var lines_with = Map<Activity, Int>()
  for seed in 0..100 {
    story = scenario(seed)
    var seen = Set<Activity>()
    _ = play(story, brigade => {
      for worker in brigade.workers {
        if story.plan.operations[worker.at].spares.has(worker.machine) {
          _ = seen.add(worker.activity)
        }
      }
    })

    for activity in seen { lines_with.increment(activity) }
  }

  for activity in Activity.all { expect (lines_with.get(activity) else 0) >= 3 }
}

// Plays a scenario to its end, and shows `look` the line from just before and after each take-off.
fn watch_take_offs(story: Scenario, look: fn(TakeOff, Line, Line)) -> Line {
  var line = Line.new(story.plan)
  for call in story.calls() {
    line.run_for(call.at_ms() - line.now_ms())
    before = copy line
    call.make_on(edit line)
    if call is :take_off(off) { look(off, before, line) }
  }

  line.run_until_idle()
  line
}

fn record_of(line: Line, off: TakeOff) -> Practice? {
  line.operators()[off.operator].practice.first_where(record => record.operation == off.operation)
}

test "a take-off changes no credit, timesheet or earlier handover" (seed: Int) {
  _ = watch_take_offs(scenario(seed), (_, before, after) => {
    expect after.handovers()[..before.handovers().size] == before.handovers()
    for who, report in after.operators() {
      earlier = before.operators()[who]
      expect report.time == earlier.time
      expect report.practice.map(record => Practice { ..record, is_taken_off: false })
        == earlier.practice.map(record => Practice { ..record, is_taken_off: false })
    }
  })
}

test "once she's off an operation, she does no more of it" (seed: Int) {
  var records = List<(TakeOff, Practice, Size)>()
  line = watch_take_offs(scenario(seed), (off, _, after) => {
    if record_of(after, off) is some(record) and record.is_taken_off {
      report = after.operators()[off.operator]
      expect report.operation != off.operation or report.bundle is none
      records.push((off, record, after.handovers().size))
    }
  })

  for (off, record, handover_count) in records {
    expect record_of(line, off) == record
    for handover in line.handovers()[handover_count..] {
      expect handover.operation != off.operation
        or (handover.giver != off.operator and handover.taker != off.operator)
    }
  }
}

test "taking people off before any cut is like leaving those skills out of the plan" (seed: Int) {
  story = scenario(seed)
  var line = Line.new(story.plan), plan = copy story.plan
  for off in story.take_offs {
    line.take_off(off.operator, off.operation) catch _ { continue }
    plan.operators[off.operator].skills.retain(skill => skill.operation != off.operation)
  }

  for delivery in story.deliveries {
    line.run_for(delivery.at_ms - line.now_ms())
    line.cut(delivery.label.lot, delivery.label.part, delivery.count)
  }

  line.run_until_idle()
  untrained = played(Scenario { ..story, plan, take_offs: [] })
  expect line.handovers() == untrained.handovers() and line.defects() == untrained.defects()
  expect line.operators().map(report => report.time)
    == untrained.operators().map(report => report.time)
}

test "the invented lines do take people off bundles that they hold, in each activity" {
  var times_seen = Map<Activity, Int>()
  for seed in 0..300 {
    _ = watch_take_offs(scenario(seed), (off, before, after) => {
      report = before.operators()[off.operator]
      is_accepted = record_of(after, off) != record_of(before, off)
      if is_accepted and report.operation == off.operation and report.bundle is not none {
        times_seen.increment(report.activity)
      }
    })
  }

  for activity in Activity.all { expect (times_seen.get(activity) else 0) >= 3 }
}
