// Draws worlds like real ones, with several jobs that come close to the limits. Those that a test
// generates from the type alone are good at extremes, but seldom fill a week or near a birthday.
import random { Rng }
import ./calendar { Weekday }
import ./model { Ages, Classes, Days, Job, School, Season, World }
import ./model { day_count, first_covered, last_covered }

// Returns a time near a whole hour, so that limits and shifts often meet or miss by one minute.
fn around(edit rng: Rng, first_hour: Int, last_hour: Int) -> Int {
  rng.between(first_hour, last_hour) * 60 + [0, 0, 0, 1, -1, rng.below(60)][rng.below(6)]
}

fn ages(edit rng: Rng, from: Int) -> Ages {
  Ages {
    from,
    daily: [around(edit rng, 3, 9), around(edit rng, 1, 5)],
    weekly: [around(edit rng, 5, 48), around(edit rng, 2, 28)],
    earliest: around(edit rng, 1, 8),
    curfew: [around(edit rng, 20, 27), around(edit rng, 18, 25)],
  }
}

fn any_day(edit rng: Rng) -> Int { rng.between(first_covered, last_covered) }

fn school(edit rng: Rng) -> School {
  var weekdays = [true, true, true, true, true, false, false]
  if rng.chance(0.5) { rng.shuffle(edit weekdays) }
  term_ends = any_day(edit rng)
  break_starts = any_day(edit rng)
  School {
    weekdays,
    terms: [
      Days { first: min(term_ends + rng.below(12), last_covered), last: last_covered },
      Days { first: first_covered, last: term_ends },
    ],
    breaks: [Days { first: break_starts, last: min(break_starts + rng.below(10), last_covered) }],
    holidays: List.filled_by(rng.below(4), _ => any_day(edit rng)),
    extra_days: List.filled_by(rng.below(4), _ => any_day(edit rng)),
    classes: if rng.chance(0.5) {
      Classes { start: around(edit rng, 7, 9), end: around(edit rng, 12, 16) }
    } else {
      none
    },
  }
}

fn job(edit rng: Rng, first_day: Int, last_day: Int) -> Job {
  start = around(edit rng, 1, 23)
  Job { day: rng.between(first_day, last_day), start, end: start + around(edit rng, 1, 8) }
}

pub fn busy_world(seed: u64) -> World {
  var rng = random.new(seed)
  turns = rng.between(14, 17)
  others = rng.sample([13, 14, 15, 16, 17, 18].filter(age => age != turns), rng.below(4))
  var bands = (others + [turns]).map(age => ages(edit rng, age))
  rng.shuffle(edit bands)

  // The jobs may begin and end in the middle of a week.
  first_day = rng.below(day_count / 2)
  last_day = rng.between(first_day, day_count - 2)
  World {
    season: Season.all[rng.below(Season.all.size)],
    bands,
    week_starts_on: Weekday.all[rng.below(7)],
    birthday: if rng.chance(0.7) { rng.below(day_count) } else { none },
    turns,
    school: school(edit rng),
    jobs: List.filled_by(rng.below(25), _ => job(edit rng, first_day, last_day)),
  }
}

// If these stopped turning up, the tests against the model would still pass, and show less.
test "busy worlds break every rule, and have the cases that are easy to miss" {
  var seen = Set<Text>()
  for seed in 0..60 {
    world = busy_world(u64(seed))
    for (_, _, rule) in world.marks() {
      seen.add(match rule {
        :over_weekly(limit) => if limit.minutes > 1440 { "a long week" } else { "a short week" }
        :over_daily(_) => "a day"
        :after_curfew(_) => "a curfew"
        :too_early(_) => "a morning"
        :in_class => "a class"
        :too_young => "a child"
        :overlap => "an overlap"
      })
    }

    if world.kept().any(kept => kept.0 % 1440 == 0) { seen.add("work after midnight") }
    if world.birthday is none and world.ages(6) != world.ages(7) { seen.add("1 March") }
    if world.birthday is none and world.ages(7) != world.ages(8) { seen.add("29 February") }
  }

  expect seen.size == 11
}
