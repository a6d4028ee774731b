import ./samples { at, date, hours, lincoln_high, local_law }

fn rules_for(born: Str, days: [Str]) -> List<Rule> {
  teen = Teen { born: date(born), school: lincoln_high() }
  caps_for(days.map(day => limits_on(local_law(), teen, date(day)))).map(cap => cap.rule)
}

test "a Friday and a Saturday share one weekly cap, which comes last" {
  expect rules_for("2012-10-01", ["2027-01-15", "2027-01-16"]) == [
    :after_curfew(at("21:00")),
    :after_curfew(at("21:00")),
    :too_early(at("07:00")),
    :in_class,
    :too_early(at("07:00")),
    :over_daily(hours("3:00")),
    :over_daily(hours("8:00")),
    :over_weekly(hours("18:00")),
  ]
}

test "a curfew after midnight bans nothing that evening" {
  expect not rules_for("2010-10-01", ["2027-01-16"]).any(rule => rule is :after_curfew(_))
}

test "a child's only cap is on the whole day" {
  expect rules_for("2015-10-01", ["2027-01-16"]) == [:too_young]
}
