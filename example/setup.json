{
  "law": {
    "week_starts_on": "monday",
    "bands": [
      {
        "from_age": 14,
        "school_day": "3:00", "other_day": "8:00",
        "school_week": "18:00", "other_week": "40:00",
        "earliest_start": "07:00",
        "school_night_curfew": "19:00", "other_night_curfew": "21:00"
      },
      {
        "from_age": 16,
        "school_day": "4:00", "other_day": "8:00",
        "school_week": "28:00", "other_week": "48:00",
        "earliest_start": "05:00",
        "school_night_curfew": "22:00", "other_night_curfew": "24:30"
      }
    ]
  },
  "schools": {
    "Lincoln High": {
      "covers": { "first": "2026-08-03", "last": "2027-08-15" },
      "terms": [
        { "first": "2026-08-24", "last": "2026-12-18" },
        { "first": "2027-01-04", "last": "2027-06-11" }
      ],
      "breaks": [{ "first": "2027-02-15", "last": "2027-02-19" }],
      "holidays": ["2027-01-18"],
      "class_hours": { "start": "08:00", "end": "15:00" }
    },
    "Valley Academy": {
      "covers": { "first": "2026-08-03", "last": "2027-08-15" },
      "terms": [{ "first": "2026-09-08", "last": "2027-06-18" }],
      "weekdays": ["monday", "tuesday", "wednesday", "thursday"],
      "extra_days": ["2027-01-29"]
    }
  },
  "teens": [
    { "name": "Maya", "born": "2011-01-13", "school": "Lincoln High" },
    { "name": "Omar", "born": "2012-10-01", "school": "Valley Academy" }
  ]
}
