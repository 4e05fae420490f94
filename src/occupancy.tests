import ./conclusions { conclude }
import ./samples { seen }
import ./sightings { Check }

// Bird 1 is in A1 in the seasons of 2018 and 2021.
fn periods_with(between: [Check]) -> Text {
  checks = [
    seen("A1", "2019-01-05", ["E11"]),
    seen("A1", "2018-11-01", ["E11"]),
    seen("A1", "2021-11-01", ["E11"]),
  ]
  found = conclude(samples.adults(), checks + between, Map()).occupancy
  found
    .filter(period => period.bird == BirdId(1))
    .map(period => "{period.burrow} {period.first_seen} {period.last_seen}")
    .join("; ")
}

test "a period lasts through seasons with no news of the bird" {
  expect periods_with([]) == "A1 2018-11-01 2021-11-01"
  expect periods_with([seen("A1", "2019-11-01", ["E12"])]) == "A1 2018-11-01 2021-11-01"
}

test "a season spent elsewhere ends a period, and a visit doesn't" {
  expect periods_with([seen("A2", "2020-11-01", ["E11"])])
    == "A1 2018-11-01 2019-01-05; A2 2020-11-01 2020-11-01; A1 2021-11-01 2021-11-01"
  expect periods_with([seen("A2", "2018-12-01", ["E11"])])
    == "A1 2018-11-01 2021-11-01; A2 2018-12-01 2018-12-01"
}

test "another pair's season in the burrow ends a period" {
  expect periods_with([seen("A1", "2019-11-01", ["E23", "E24"])])
    == "A1 2018-11-01 2019-01-05; A1 2021-11-01 2021-11-01"
}
