import ./samples

fn date_at(utc: Str) -> Text { "{island_date(time.parse(utc) else panic("not a time"))}" }

test date_at {
  "2027-01-06T10:59:59Z" => "2027-01-06"
  "2027-01-06T11:00:00Z" => "2027-01-07"
  "2027-07-06T11:59:59Z" => "2027-07-06"
  "2027-07-06T12:00:00Z" => "2027-07-07"
}

fn season_on(date: Str) -> Season { season_of(samples.day(date)) }

test season_on {
  "2020-06-30" => 2019
  "2020-07-01" => 2020
  "2020-12-31" => 2020
  "2021-01-01" => 2020
}
