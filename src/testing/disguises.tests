// Other ways to write a name, which a reader couldn't tell from the first.
import unicode

// `gap` or `space` stands for each space in the name, and `hidden` is scattered through it.
pub data Disguise { gap: List<Break>, is_padded: Bool, space: Pick, hidden: List<Hidden> }
pub data Hidden { pick: Pick, position: u8 }

// One character of a set that's given as ranges, each a first and a last code point.
pub data Pick { range: u8, offset: u16 }

pub table Break | text: Str {
  tab           | "\t"
  cr            | "\r"
  lf            | "\n"
}

const direction_marks: List<Int> = [0x61c, 0x61c, 0x200e, 0x200f, 0x202a, 0x202e, 0x2066, 0x2069]

// Uses breaks, padding and direction marks, none of which may show in the report.
pub fn Disguise.printed_as(self, name: Str) -> Text {
  breaks = @gap.map(each => each.text).join("")
  spaced = if breaks.is_empty() { copy name } else { name.replace(" ", breaks) }
  @scatter(if @is_padded { " {spaced}{breaks}" } else { spaced }, direction_marks)
}

// Uses any kind of space and any invisible character. Those may be printed, but aren't compared.
pub fn Disguise.compared_as(self, name: Str) -> Text {
  space = @space.from(ranges_of("Space_Separator"))
  @scatter(name.replace(" ", "{space}"), ranges_of("Default_Ignorable_Code_Point"))
}

fn Disguise.scatter(self, name: Str, ranges: [Int]) -> Text {
  var chars = name.char_list()
  for hidden in @hidden {
    chars.insert(Int(hidden.position) % (chars.size + 1), hidden.pick.from(ranges))
  }

  chars.map(char => "{char}").join("")
}

fn Pick.from(self, ranges: [Int]) -> Char {
  at = Int(@range) % (ranges.size / 2) * 2
  code = ranges[at] + @offset % (ranges[at + 1] - ranges[at] + 1)
  Char.of(u32(code)) else panic("not a character")
}

fn ranges_of(property: Str) -> List<Int> {
  (unicode.property_ranges(property) else panic("no such property")).map(edge => Int(edge))
}
