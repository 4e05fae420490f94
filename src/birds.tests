import ./samples { band, day }

fn flock() -> List<Bird> {
  [
    // The bands needn't be in order.
    samples.bird(1, [band("E120", "2010-11-05"), band("E100", "2000-11-01")]),
    samples.bird(2, [band("E101", "2005-12-01")], died_on: "2008-01-10"),
  ]
}

fn who(reading: Str, date: Str) -> Text {
  found = find_match(flock(), samples.reading(reading), day(date))
  status = match found.identity {
    :unmatched => "unmatched"
    :ambiguous => "ambiguous"
    :identified(known) => "bird {known.bird}"
  }

  "{status} {found.candidates}"
}

test who {
  "E100", "2000-10-31" => "unmatched []"
  "E100", "2000-11-01" => "bird 1 [1]"
  "E10?", "2005-11-30" => "bird 1 [1]"
  "E10?", "2005-12-01" => "ambiguous [1, 2]"
  "E10?", "2008-01-10" => "ambiguous [1, 2]"
  "E10?", "2008-01-11" => "bird 1 [1]"
  "E101", "2008-01-11" => "unmatched []"
  "E120", "2010-11-04" => "unmatched []"
  "E100", "2010-11-05" => "bird 1 [1]"
  "E120", "2010-11-05" => "bird 1 [1]"
  "E1?0", "2010-11-05" => "bird 1 [1]"
  "E100", "2010-11-06" => "unmatched []"
  "E120", "9999-12-31" => "bird 1 [1]"
}

expect find_match([], samples.reading("E*"), day("2020-01-01")).identity == :unmatched
