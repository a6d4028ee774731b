// Chooses the employer that a list is for.
import ./names
import ./roster { BadInput }
import ./timesheet { Timesheet }

// An employer that some row has. Employers match as names do.
pub type Employer { key: Text }

pub spec fn Employer.is_named(self, name: Str) -> Bool { @key == names.key(name) }

// A name that no row has is refused, since an empty list would look like a clean record. So is any
// row that doesn't say whose it is, since it may belong in the list.
pub fn Employer.find(sheets: [Timesheet], name: Str) -> Employer fails BadInput {
  spec is_found = any sheet in sheets {
    any written in sheet.employers { names.key(written) == names.key(name) }
  }

  spec are_all_named = every sheet in sheets {
    every written in sheet.employers { names.has_letter_or_digit(written) }
  }

  claim succeeds == (is_found and are_all_named)
  claim if succeeds { result.is_named(name) }

  for sheet in sheets {
    if sheet.employers.find_where(written => not names.has_letter_or_digit(written)) is some(id) {
      why = "the employer has no letter or digit, so --employer can't tell whose shift it is"
      fail sheet.mistake_in(id, why)
    }
  }

  key = names.key(name)
  if not sheets.any(sheet => sheet.employers.any(written => names.key(written) == key)) {
    fail BadInput { message: "no row has the employer \"{name}\"" }
  }

  Employer { key }
}

pub fn Employer.matches(self, written: Str) -> Bool { names.key(written) == @key }
