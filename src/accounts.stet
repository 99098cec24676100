// Says where every cut piece is now.

import ./ledger { Bundle, Label, Ledger, Place, pieces_with }

// Where the pieces are. Each is counted in just one field.
pub data Whereabouts {
  // Cut, and not yet worked on. Bodies count as piled once they're matched with parts that were.
  not_started: Size = 0,
  // Between machines, and ready for an operator.
  piled: Size = 0,
  // Worked on, and now at a join, waiting for the other parts of their lot.
  unmatched: Size = 0,
  in_hand: Size = 0,
  // Sleeves and collars that now travel with a body.
  joined: Size = 0,
  // Bodies that have left the line as garments.
  finished: Size = 0,
}

// What became of one part of one lot.
pub data Account { label: Label, cut: Size, now: Whereabouts }

pub spec fn total(now: Whereabouts) -> Int {
  now.not_started + now.piled + now.unmatched + now.in_hand + now.joined + now.finished
}

// This leaves out the pieces in hand, since the total settles those.
pub spec fn is_right(now: Whereabouts, bundles: [Bundle], label: Label) -> Bool {
  now.not_started
      == pieces_placed(:cut, bundles, label) + pieces_placed(:cut_unmatched, bundles, label)
    and now.piled == pieces_placed(:piled, bundles, label)
    and now.unmatched == pieces_placed(:unmatched, bundles, label)
    and now.joined == pieces_placed(:joined, bundles, label)
    and now.finished == pieces_placed(:finished, bundles, label)
}

spec fn pieces_placed(place: Place, bundles: [Bundle], label: Label) -> Int {
  bundles.sum(bundle => if bundle.place == place { pieces_with(bundle, label) } else { 0 })
}

// Returns an account for each label, in the order in which they were first cut.
pub fn accounts_of(ledger: Ledger) -> List<Account> {
  // **No piece lost.**
  claim result.map(account => account.label) == ledger.cut_counts.keys()
  claim every account in result {
    ledger.cut_counts.get(account.label) == account.cut and total(account.now) == account.cut
  }

  // And each is reported in the place where the ledger has it.
  claim every account in result { is_right(account.now, ledger.bundles, account.label) }

  var found = Map<Label, Whereabouts>()
  for at, bundle in ledger.bundles {
    invariant every label: Label {
      total(found.get(label) else Whereabouts {})
        == ledger.bundles[..at].sum(earlier => pieces_with(earlier, label))
    }

    invariant every label: Label {
      is_right(found.get(label) else Whereabouts {}, ledger.bundles[..at], label)
    }

    found.get_or_insert(bundle.label, Whereabouts {}).add(bundle)
  }

  ledger.cut_counts.map((label, cut) => {
    Account { label, cut, now: found.get(label) else Whereabouts {} }
  })
}

fn Whereabouts.add(edit self, bundle: Bundle) {
  match bundle.place {
    :cut | :cut_unmatched => @not_started += bundle.pieces.size
    :piled => @piled += bundle.pieces.size
    :unmatched => @unmatched += bundle.pieces.size
    :held(_) => @in_hand += bundle.pieces.size
    :joined => @joined += bundle.pieces.size
    :finished => @finished += bundle.pieces.size
  }
}
