import ./samples

// With so few numbers and dates, readings often fit several birds, or two bands of one.
type Digit = Int where 0 <= it <= 2
type Mark = one | two | worn
data SmallBand { digits: (Digit, Digit), year: Digit }
data SmallBird { bands: List<SmallBand>, died_in: Digit? }
type Marks = List<Mark> where it.size <= 3

test "the index identifies a reading as a search of every bird does" (
  small: List<SmallBird>,
  marks: Marks,
  hidden: (Bool, Bool),
  year: Digit,
) {
  var flock = List<Bird>()
  for id, bird in small {
    bands = bird.bands.map(
      band => samples.band("1{band.digits.0}{band.digits.1}", "202{band.year}-01-01")
    )
    died_on = bird.died_in.map(died_in => samples.day("202{died_in}-01-01"))
    flock.push(Bird { ..samples.bird(id, bands), died_on })
  }

  middle = marks.map(mark => ["1", "2", "?"][Int(mark)]).join("")
  text = "{if hidden.0 { "*" } else { "" }}{middle}{if hidden.1 { "*" } else { "" }}"
  reading = Reading.read(text) else return
  date = samples.day("202{year}-01-01")
  expect Register(flock).identify(reading, date) == birds.find_match(flock, reading, date).identity
}
