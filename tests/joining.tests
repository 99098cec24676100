// Checks that a join serves bundles in the order in which they came. Every piece of one part is
// given a fault, whose time tells which bundle it was in when it leaves the line.

import /sewline { Line }
import /src/ledger { Lot }
import /src/plan { Part }
import /src/samples { all_rounder, careless, join, plan_of, sew }

type Few = Int where 1 <= it <= 7

data Cut { is_body: Bool, pieces: Few }

// A bundle of the faulty part, and the times between which it was sewn.
data Marked { pieces: Int, after_ms: Int, until_ms: Int }

test "a join uses up each bundle before any that came later" (cuts: List<Cut>, per_garment: Few) {
  faulty = each(Part.body, Part.sleeve)
  operations = [careless(sew(faulty)), join(:sleeve, per_garment)]
  var line = Line.new(plan_of(operations, [all_rounder(2)])), marked = List<Marked>()
  for cut in cuts {
    part: Part = if cut.is_body { :body } else { :sleeve }
    after_ms = line.now_ms()
    line.cut(Lot { batch: 1, size: 1 }, part, cut.pieces)
    line.run_until_idle()
    if part == faulty {
      marked.push(Marked { pieces: cut.pieces, after_ms, until_ms: line.now_ms() })
    }

    var used = line.finished_garments() * if faulty == :body { 1 } else { per_garment }
    for bundle in marked {
      gone =
        line.defects().count(defect => bundle.after_ms < defect.fault.made_at_ms <= bundle.until_ms)
      expect gone == min(used, bundle.pieces)
      used -= gone
    }
  }
}
