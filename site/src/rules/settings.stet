// The parts of a design that are typed, and not drawn.
import unicode
import ./design { Design, Flaw }

pub type Setting = name | roll | toads(family: Int)

pub fn Setting.text_in(self, design: Design) -> Text {
  match self {
    :name => design.name
    :roll => "{design.ground.roll_meters}"
    :toads(family) => "{design.ground.families[family].toads}"
  }
}

pub fn Setting.typed_into(self, design: Design, typed: Str) -> Design fails Flaw {
  text = unicode.trim(typed)
  var ground = design.ground
  match self {
    :name => return Design.of(text, ground)
    :roll => ground.roll_meters = text.to_int() else fail Flaw.roll_length
    :toads(family) => ground.families[family].toads = text.to_int() else fail Flaw.family_size
  }

  Design.of(design.name, ground)
}
