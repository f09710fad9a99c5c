// Checks that a saved statement's table of creators agrees with its lines, as it's read back.

import ./creators { CreatorTotal, are_creators_on }
import ./gifts { Receipt }
import ./lines { Line, are_lines_for, creator_is_paid_once_per_receipt }
import ./money { Money }
import ./names { Name, key_of }

spec fn is_line_of(line: Line, total: CreatorTotal) -> Bool {
  line.role == :creator and line.name == total.name and line.exact == total.gets
}

// Whether the totals and the creators' lines have the same names, once each, and the same amounts.
pub spec fn pair_up(totals: [CreatorTotal], lines: [Line]) -> Bool {
  opaque

  (every j in 0..totals.size {
    every i in 0..j { totals[i].name != totals[j].name }
  })
    and (every j in 0..lines.size {
      every i in 0..j {
        lines[i].role != :creator or lines[j].role != :creator or lines[i].name != lines[j].name
      }
    })
    and (every total in totals { lines.any(line => is_line_of(line, total)) })
    and every line in lines {
      line.role != :creator or totals.any(total => is_line_of(line, total))
    }
}

// A sign that the totals and the lines don't pair up. It stands in for a Bool, which Statement's
// claim could only use if `find_mismatch` were proved to return, and its Map could fill up.
internal data Mismatch {}

// Tests `pair_up` in linear time, for each statement that's read back. Names are compared as
// they're spelled, since an older statement may have a line for each spelling.
internal fn find_mismatch(totals: [CreatorTotal], lines: [Line]) -> Mismatch? {
  claim (result is none) == pair_up(totals, lines)

  var unpaired = Map<Name, Money>()
  for at, total in totals {
    invariant every name: Name {
      unpaired.has(name) == totals[..at].any(each => each.name == name)
    }

    invariant every each in totals[..at] { unpaired.get(each.name) == each.gets }

    invariant every j in 0..at {
      every i in 0..j { totals[i].name != totals[j].name }
    }

    if unpaired.has(total.name) { return Mismatch {} }
    unpaired[total.name] = total.gets
  }

  spec all = unpaired
  for at, line in lines {
    invariant every name: Name {
      is_paired = lines[..at].any(each => each.role == :creator and each.name == name)
      unpaired.get(name) == if is_paired { none } else { all.get(name) }
    }

    invariant every each in lines[..at] {
      each.role != :creator or (each.name is some(name) and all.get(name) == each.exact)
    }

    invariant every j in 0..at {
      every i in 0..j {
        lines[i].role != :creator or lines[j].role != :creator or lines[i].name != lines[j].name
      }
    }

    if line.role != :creator { continue }
    name = line.name else return Mismatch {}
    if unpaired.swap_remove(name) != line.exact { return Mismatch {} }
  }

  prove every name, _ in unpaired { totals.any(total => total.name == name) }
  if unpaired.is_empty() { none } else { Mismatch {} }
}

// The totals and the lines of the same receipts pair up, so every statement that's written can be
// read back.
pub proof fn creators_pair_up(totals: [CreatorTotal], lines: [Line], receipts: [Receipt]) {
  require are_creators_on(totals, receipts) and are_lines_for(lines, receipts)

  claim pair_up(totals, lines)

  unfold are_creators_on(totals, receipts)
  unfold pair_up(totals, lines)
  prove every total in totals {
    lines.any(line => line.role == :creator and key_of(line.name) == key_of(total.name))
  } by {
    creator_is_paid_once_per_receipt(receipts, key_of(total.name))
  }

  prove every total in totals { lines.any(line => is_line_of(line, total)) } by {
    creator_is_paid_once_per_receipt(receipts, key_of(total.name))
  }

  prove every line in lines {
    line.role != :creator or totals.any(total => key_of(line.name) == key_of(total.name))
  } by {
    creator_is_paid_once_per_receipt(receipts, key_of(line.name))
  }
}
