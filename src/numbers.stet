// Band numbers, and what a volunteer could read of one.

const max_size = 12

// Hyphens, spaces and case aren't part of a number, so e-123 456 is E123456.
fn normalized(text: Str) -> Text { text.replace("-", "").replace(" ", "").upper_ascii() }

fn is_legible(mark: u8) -> Bool { mark.is_letter() or mark.is_digit() }

pub type Number { pub readonly marks: Text }
Number is Equal

pub Number is Shown {
  fn text(self) -> Text { copy @marks }
}

pub Number is FromText {
  misfit = "must be 1 to 12 letters or digits"

  fn read(text: Str) -> Number? {
    marks = normalized(text)
    if 1 <= marks.size <= max_size and marks.bytes.all(is_legible) {
      Number { marks }
    } else {
      none
    }
  }
}

// A ? among the marks is one character that couldn't be read. A * before or after them is any
// number of characters that were out of sight, as in *34?6.
pub type Reading {
  pub readonly marks: Text,
  pub readonly hides_start: Bool,
  pub readonly hides_end: Bool,
}

Reading is Equal

pub Reading is Shown {
  fn text(self) -> Text {
    "{if @hides_start { "*" } else { "" }}{@marks}{if @hides_end { "*" } else { "" }}"
  }
}

pub Reading is FromText {
  misfit = "must be 1 to 12 letters, digits or ?, not all ?, with a * only at either end"

  fn read(text: Str) -> Reading? {
    whole = normalized(text)
    marks = whole.trim_prefix("*").trim_suffix("*")
    if marks.size > max_size or not marks.bytes.any(is_legible) { return none }
    if not marks.bytes.all(mark => is_legible(mark) or mark == '?') { return none }
    Reading { marks, hides_start: whole.starts_with("*"), hides_end: whole.ends_with("*") }
  }
}

// Whether the reading could have been taken from the part of the number that begins at `start`.
pub spec fn lines_up(reading: Reading, number: Number, start: Int) -> Bool {
  0 <= start
    and start + reading.marks.size <= number.marks.size
    and (start == 0 or reading.hides_start)
    and (start + reading.marks.size == number.marks.size or reading.hides_end)
    and every i in 0..reading.marks.size {
      reading.marks[i] == '?' or reading.marks[i] == number.marks[start + i]
    }
}

pub spec fn could_be_read(reading: Reading, number: Number) -> Bool {
  any start in 0..=number.marks.size { lines_up(reading, number, start) }
}

pub fn Reading.fits(self, number: Number) -> Bool {
  claim result == could_be_read(self, number)

  for start in 0..=number.marks.size - @marks.size {
    if @fits_at(number, start) { return true }
  }

  false
}

fn Reading.fits_at(self, number: Number, start: Int) -> Bool {
  require 0 <= start <= number.marks.size - @marks.size
  claim result == lines_up(self, number, start)

  if start > 0 and not @hides_start { return false }
  if start + @marks.size < number.marks.size and not @hides_end { return false }
  for i, mark in @marks.bytes {
    if mark != '?' and mark != number.marks[start + i] { return false }
  }

  true
}
