// Turns a trimmed schedule into advice on each shift that has to change.
import ./clock { Span }
import ./copies
import ./timeline { Shift }
import ./timesheet { Timesheet }

// What to keep of a shift that can't stay as it is. If that's nothing, the shift is dropped, unless
// it's a copy, whose minutes belong to the shift that it repeats.
pub data Suggestion { id: Size, keep: List<Span>, minutes_cut: Int, is_copy: Bool }

// Returns a suggestion for each shift that the trim changed, in order of time.
pub fn from_trim(sheet: Timesheet, trimmed: [Shift]) -> List<Suggestion> {
  is_copy = copies.find(sheet.shifts, sheet.employers)
  var all = sheet.shifts.map(shift => Suggestion {
    id: shift.id,
    keep: [],
    minutes_cut: shift.span.minutes(),
    is_copy: is_copy[shift.id],
  })

  for part in trimmed {
    all[part.id].keep.push(part.span)
    all[part.id].minutes_cut -= part.span.minutes()
  }

  all.retain(suggestion => suggestion.minutes_cut > 0)
  all.sort_by(suggestion => sheet.shifts[suggestion.id].span.start)
  all
}
