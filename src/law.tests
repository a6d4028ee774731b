import ./samples { date, from_14, from_16, local_law }

test "an age goes up on the birthday" {
  expect age_on(date("2011-01-13"), date("2027-01-12")) == 15
  expect age_on(date("2011-01-13"), date("2027-01-13")) == 16
}

test "a leap day birthday falls on 1 March in other years" {
  born = date("2012-02-29")
  expect age_on(born, date("2026-02-28")) == 13
  expect age_on(born, date("2026-03-01")) == 14
  expect age_on(born, date("2028-02-29")) == 16
}

test "bands may be listed in any order, and the oldest never ends" {
  law = each(local_law(), Law { bands: [from_16(), from_14()] })
  born = date("2011-01-13")
  expect law.band_on(born, date("2027-01-12")) == from_14()
  expect law.band_on(born, date("2027-01-13")) == from_16()
  expect law.band_on(born, date("9999-12-31")) == from_16()
}

test "no band governs a child, or a date before the birth" {
  expect local_law().band_on(date("2011-01-13"), date(each("2025-01-12", "2010-01-01"))) is none
}
