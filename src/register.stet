// The birds, indexed by every part of their numbers, for reports that identify many readings.
import time { Date }
import ./birds { Bird, Identity, Known }
import ./numbers { Number, Reading }

// For each run of characters, the positions of the birds that have worn a number with that in it.
type Wearers = Map<List<u8>, List<Size>>

spec fn is_listed(wearers: Wearers, run: [u8], at: Int) -> Bool {
  wearers.get(run) is some(listed) and listed.has(at)
}

spec fn is_indexed(wearers: Wearers, number: Number, at: Int) -> Bool {
  every start in 0..=number.marks.size {
    every end in start..=number.marks.size {
      is_listed(wearers, number.marks.bytes[start..end], at)
    }
  }
}

pub type Register { pub readonly birds: List<Bird>, wearers: Wearers }
  claim every at, bird in @birds {
    every band in bird.bands { is_indexed(@wearers, band.number, at) }
  }

pub fn Register.new(take flock: List<Bird>) -> Register {
  claim result.birds == old flock

  var wearers: Wearers = Map()
  for at, bird in flock {
    for done, band in bird.bands {
      invariant every i in 0..at {
        every b in flock[i].bands { is_indexed(wearers, b.number, i) }
      }

      invariant every b in bird.bands[..done] { is_indexed(wearers, b.number, at) }

      add_number(edit wearers, band.number, at)
    }
  }

  Register { birds: flock, wearers }
}

spec fn keeps_all(before: Wearers, after: Wearers) -> Bool {
  every run: List<u8> {
    every at: Size {
      if is_listed(before, run, at) { is_listed(after, run, at) }
    }
  }
}

fn add_number(edit wearers: Wearers, number: Number, at: Size) {
  claim is_indexed(wearers, number, at) and keeps_all(old wearers, wearers)

  marks = number.marks.bytes
  for start in 0..marks.size + 1 {
    for end in start..marks.size + 1 {
      invariant every s in 0..start {
        every e in s..=marks.size { is_listed(wearers, marks[s..e], at) }
      }

      add_run(edit wearers, marks[start..end], at)
    }
  }
}

fn add_run(edit wearers: Wearers, run: [u8], at: Size) {
  claim is_listed(wearers, run, at) and keeps_all(old wearers, wearers)

  edit listed = wearers.get_or_insert(run, [])
  if listed.last() != some(at) { listed.push(at) }
}

fn Register.wearers_of(self, run: [u8]) -> [Size] {
  if @wearers.get(run) is some(listed) { listed[..] } else { [] }
}

// The legible run of the reading that the fewest birds have worn.
fn Register.rarest_run(self, reading: Reading) -> (Size, Size) {
  claim result.0 <= result.1 <= reading.marks.size
  claim every i in result.0..result.1 { reading.marks[i] != '?' }

  marks = reading.marks.bytes
  var rarest: (Size, Size) = (0, 0), fewest = Int.max_value(), start: Size = 0
  for end in 0..marks.size + 1 {
    if end < marks.size and marks[end] != '?' { continue }
    count = @wearers_of(marks[start..end]).size
    if count < fewest {
      rarest = (start, end)
      fewest = count
    }

    start = end + 1
  }

  rarest
}

// A legible run of a reading is part of any number that the reading fits.
proof fn run_is_listed(
  wearers: Wearers,
  reading: Reading,
  start: Int,
  end: Int,
  number: Number,
  at: Int,
) {
  require is_indexed(wearers, number, at) and 0 <= start <= end <= reading.marks.size
  require every i in start..end { reading.marks[i] != '?' }
  claim if numbers.could_be_read(reading, number) {
    is_listed(wearers, reading.marks.bytes[start..end], at)
  }

  prove every offset in 0..=number.marks.size {
    if numbers.lines_up(reading, number, offset) {
      number.marks.bytes[offset + start..offset + end] == reading.marks.bytes[start..end]
        and is_listed(wearers, number.marks.bytes[offset + start..offset + end], at)
    }
  }
}

// The positions of all the birds that the reading could be, among others.
fn Register.shortlist(self, reading: Reading) -> [Size] {
  claim every at, bird in @birds {
    every band in bird.bands {
      if numbers.could_be_read(reading, band.number) { result.has(at) }
    }
  }

  (start, end) = @rarest_run(reading)
  prove every at, bird in @birds {
    every band in bird.bands {
      if numbers.could_be_read(reading, band.number) {
        is_listed(@wearers, reading.marks.bytes[start..end], at)
      }
    }
  } by {
    run_is_listed(@wearers, reading, start, end, band.number, at)
  }

  @wearers_of(reading.marks.bytes[start..end])
}

pub spec fn is_only_candidate(flock: [Bird], at: Int, reading: Reading, date: Date) -> Bool {
  every i, bird in flock { birds.is_candidate(bird, reading, date) == (i == at) }
}

pub spec fn is_identity(flock: [Bird], reading: Reading, date: Date, identity: Identity) -> Bool {
  match identity {
    :unmatched => every bird in flock { not birds.is_candidate(bird, reading, date) }
    :identified(known) => any at, bird in flock {
      bird.id == known.bird and is_only_candidate(flock, at, reading, date)
    }
    :ambiguous => any i, one in flock {
      any j, other in flock {
        i != j
          and birds.is_candidate(one, reading, date)
          and birds.is_candidate(other, reading, date)
      }
    }
  }
}

pub fn Register.identify(self, reading: Reading, date: Date) -> Identity {
  claim is_identity(@birds, reading, date, result)

  listed = @shortlist(reading)
  var found: Size? = none
  for done, at in listed {
    invariant if found is some(i) {
      i < @birds.size and birds.is_candidate(@birds[i], reading, date)
    }

    invariant every i in listed[..done] {
      i < @birds.size and (found == some(i) or not birds.is_candidate(@birds[i], reading, date))
    }

    if not @birds[at].could_be(reading, date) { continue }
    if found is some(other) and other != at { return :ambiguous }
    found = at
  }

  :identified(Known { bird: @birds[found else return :unmatched].id })
}
