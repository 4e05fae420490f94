// A burrow's name, as it's written on its marker.

// It's kept in capitals, so that a12 and A12 are one burrow.
pub type Burrow { name: Text }
pub Burrow is Equal, Ordered

pub Burrow is Shown {
  fn text(self) -> Text { copy @name }
}

pub Burrow is FromText {
  misfit = "must be 1 to 20 letters, digits or hyphens"

  fn read(text: Str) -> Burrow? {
    is_name =
      1 <= text.size <= 20 and text.bytes.all(c => c.is_letter() or c.is_digit() or c == '-')
    if is_name { Burrow { name: text.upper_ascii() } } else { none }
  }
}
