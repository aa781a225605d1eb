// The names of records, such as `Message.Put.key`. Thousands of records may be written in place
// under one long name, so they share it, and a whole name is only spelled out to be printed.

pub type Name { link: Frozen<Link> }

type Link { outer: Name?, last: Text }

pub fn Name.new(take word: Text) -> Name {
  Name { link: Frozen.of(Link { outer: none, last: word }) }
}

// Returns the name of a field or a variant inside this one.
pub fn Name.inner(self, take word: Text) -> Name {
  Name { link: Frozen.of(Link { outer: self, last: word }) }
}

pub Name is Shown {
  fn text(self) -> Text {
    var text = ""
    @spell(edit text)
    text
  }
}

fn Name.spell(self, edit text: Text) {
  if @link.outer is some(outer) {
    outer.spell(edit text)
    text.add(".")
  }

  text.add(@link.last)
}

pub fn Name.is_spelled(self, text: Str) -> Bool {
  outer = @link.outer else return text == @link.last
  text.strip_suffix(@link.last)?.strip_suffix(".") is some(start) and outer.is_spelled(start)
}
