// Compares the judgment of drawn periods with what a planner would get from the timesheets and the
// piles. It only uses the calls that she has.

import random
import /sewline { Line, max_clock_ms }
import /src/balance { Tolerance, Verdict }
import /src/scenarios { Scenario, extreme_scenario, scenario }

// The line at one moment, and how long it had been idle in all.
data Reading { line: Line, idle_ms: Int = 0 }

fn Reading.run_to(edit self, end_ms: Int) {
  var before = copy @line
  @line.run_for(end_ms - @line.now_ms())
  if not @line.is_idle() { return }

  before.run_until_idle()
  @idle_ms += end_ms - before.now_ms()
}

fn reading_at(story: Scenario, end_ms: Int) -> Reading {
  var reading = Reading { line: Line.new(story.plan) }
  for call in story.calls().filter(call => call.at_ms() <= end_ms) {
    reading.run_to(call.at_ms())
    call.make_on(edit reading.line)
  }

  reading.run_to(end_ms)
  reading
}

fn Reading.waiting_ms(self) -> Int { @line.operators().sum(report => report.time.waiting_ms) }

fn share_between(start: Reading, end: Reading) -> F64? {
  idle_ms = end.idle_ms - start.idle_ms
  left_ms = end.line.now_ms() - start.line.now_ms() - idle_ms
  if left_ms <= 0 { return none }

  people = end.line.operators().size
  F64(end.waiting_ms() - start.waiting_ms() - people * idle_ms) / F64(people * left_ms)
}

// Reads the line at its start, at a cut, at a take-off, at a handover, at three other times and
// after its work is done. They're in order of time.
fn readings_of(story: Scenario) -> List<Reading> {
  var rng = random.stream(story.plan.seed, 2)
  var line = reading_at(story, story.calls().last()?.at_ms() else 0).line
  line.run_until_idle()

  end_ms = line.now_ms() + 5000
  var moments = List.filled_by(3, _ => rng.below(end_ms)) + [0, end_ms]
  if rng.choice(story.deliveries) is some(delivery) { moments.push(delivery.at_ms) }
  if rng.choice(line.handovers()) is some(handover) { moments.push(handover.at_ms) }
  if rng.choice(story.take_offs) is some(off) { moments.push(off.at_ms) }
  moments.sorted().map(moment => reading_at(story, min(moment, max_clock_ms)))
}

// This tolerates any shift, so that more verdicts turn on the waiting and the piles.
const tolerance = Tolerance { mean_shift: 1.0, waiting_share: 0.4, pile_growth: 3 }

test "the waiting share is the timesheets', and a line that waits too much is never balanced" (
  seed: Int,
) {
  readings = readings_of(each(scenario(seed), extreme_scenario(seed)))
  line = readings[readings.size - 1].line
  for start in readings {
    for end in readings {
      balance = line.balance(start.line.now_ms(), end.line.now_ms(), tolerance)
      share = share_between(start, end)
      if balance.verdict is :balanced | :piling_up {
        expect share is some(waited) and waited <= 0.4
      }

      if balance.verdict == :held_up { expect share is some(waited) and waited > 0.4 }
      expect balance.waiting_share == share
    }
  }
}

test "a period that reaches before 0 or past the present has the share of the part between" (
  seed: Int,
) {
  readings = readings_of(scenario(seed))
  for present in readings {
    for (from_ms, to_ms) in [(-1, present.line.now_ms() + 1), (Int.min_value(), Int.max_value())] {
      expect present.line.balance(from_ms, to_ms, tolerance).waiting_share
        == share_between(readings[0], present)
    }
  }
}

fn piled_pieces(line: Line) -> Int { line.piles().sum(pile => pile.ready + pile.unmatched) }

// What's done at a moment counts from the next millisecond, so each reading is of the piles just
// before that one.
test "the pile growth is what the piles had just before each end of the period" (seed: Int) {
  readings = readings_of(each(scenario(seed), extreme_scenario(seed)))
  line = readings[readings.size - 1].line
  for at, end in readings {
    (to_ms, pieces) = (end.line.now_ms() + 1, piled_pieces(end.line))
    for from_ms in [0, -1, Int.min_value()] {
      expect line.balance(from_ms, to_ms, tolerance).pile_growth == pieces
      expect end.line.balance(from_ms, Int.max_value(), tolerance).pile_growth == pieces
    }

    for start in readings[..at] {
      from_ms = start.line.now_ms() + 1
      expect line.balance(from_ms, to_ms, tolerance).pile_growth
        == pieces - piled_pieces(start.line)
      expect line.balance(to_ms, from_ms, tolerance).pile_growth == 0
    }
  }
}

test "a line is never balanced if its piles grew by more than the planner tolerates" (seed: Int) {
  readings = readings_of(scenario(seed))
  line = readings[readings.size - 1].line
  for at, end in readings {
    for start in readings[..at] {
      growth = piled_pieces(end.line) - piled_pieces(start.line)
      if growth <= 0 { continue }

      strict = Tolerance { mean_shift: 1.0, waiting_share: 1.0, pile_growth: growth - 1 }
      expect line.balance(start.line.now_ms() + 1, end.line.now_ms() + 1, strict).verdict
        != :balanced
    }
  }
}

test "a period that's over is judged the same at its end and at any later time" (seed: Int) {
  readings = readings_of(scenario(seed))
  for at, end in readings {
    for start in readings[..at] {
      (from_ms, to_ms) = (start.line.now_ms(), end.line.now_ms())
      at_once = end.line.balance(from_ms, to_ms, tolerance)
      for later in readings[at..] {
        expect later.line.balance(from_ms, to_ms, tolerance) == at_once
      }
    }
  }
}

test "the drawn periods do reach each verdict that turns on waiting, and idle time between work" {
  var verdicts = Set<Verdict>(), with_breaks = 0
  for seed in 0..50 {
    readings = readings_of(scenario(seed))
    last = readings[readings.size - 1]
    for end in readings {
      _ = verdicts.add(last.line.balance(0, end.line.now_ms(), tolerance).verdict)
    }

    if readings.any(reading => reading.idle_ms > 0 and not reading.line.is_idle()) {
      with_breaks += 1
    }
  }

  expect verdicts.has_all(Set.of([Verdict.balanced, :held_up, :piling_up])) and with_breaks >= 10
}
