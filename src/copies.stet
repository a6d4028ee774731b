// Tells a shift that was listed twice from one that only overlaps another.
import ./clock { Span }
import ./names
import ./timeline { Shift }

// Returns whether each shift is a copy of an earlier one. Employers match as names do.
pub fn find(shifts: [Shift], employers: [Text]) -> List<Bool> {
  require employers.size == shifts.size
  claim result.size == shifts.size
  claim every id, is_copy in result {
    is_copy == any earlier in 0..id {
      shifts[earlier].span == shifts[id].span
        and names.key(employers[earlier]) == names.key(employers[id])
    }
  }

  var seen = Set<(Span, Text)>(), copies = List<Bool>()
  for id, shift in shifts {
    invariant every key in seen {
      any earlier in 0..id { key == (shifts[earlier].span, names.key(employers[earlier])) }
    }

    copies.push(not seen.add((shift.span, names.key(employers[id]))))
  }

  copies
}
