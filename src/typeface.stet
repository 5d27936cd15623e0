// How wide a line of Times is. SVG neither measures nor fits text, and a name may be all W's.
import markup
import unicode

pub type Weight = regular | bold

// These are in thousandths of the type's size. A few rare signs are put with wider ones.
const regular_widths = by_char([
  (250, " ,.'|"),
  (278, "/:;\\ijlt"),
  (333, "!()-I[]`fr’"),
  (389, "Js"),
  (444, "\"?acez"),
  (500, "^\{}#$*0123456789_bdghknopquvxy"),
  (564, "~FPS+<=>"),
  (611, "ELTZ"),
  (667, "BCR"),
  (722, "ADGHKNOQUVXYw"),
  (778, "&m"),
  (944, "%M@W"),
])

const bold_widths = by_char([
  (278, " ,.|'/\\il"),
  (333, "!()-:;[]`fjt’"),
  (394, "Is\{}"),
  (444, "cerz"),
  (500, "#$*0123456789?J_agovxy"),
  (556, "~\"Sbdhknpqu"),
  (667, "+<=>^FPBELTZ"),
  (722, "ACDNRUVXYw"),
  (833, "GHKOQ&m"),
  (1000, "@M%W"),
])

fn by_char(groups: [(Int, Text)]) -> Map<Char, Int> {
  Map.of_pairs(
    groups.flat_map(((each_width, chars)) => chars.char_list().map(c => (c, each_width)))
  )
}

fn thousandths(c: Char, weight: Weight) -> Int {
  known = match weight {
    :regular => regular_widths.get(c)
    :bold => bold_widths.get(c)
  }

  if known is some(exact) { return exact }

  // The rest may come from whatever font the viewer has, so these are generous guesses.
  match unicode.char_width(c) {
    0 => 0
    1 => if unicode.is_lower(c) and unicode.script(c) is :latin | :greek | :cyrillic {
      850
    } else {
      1150
    }
    else => 1250
  }
}

// In pixels, rounded up.
pub fn width(text: Str, size: Int, weight: Weight = :regular) -> Int {
  (text.char_list().sum(c => thousandths(c, weight)) * size).ceil_div(1000)
}

// This is none if the text fits in `room` at `size`, and otherwise the largest size at which it
// does.
pub fn smaller_size(text: Str, room: Int, size: Int, weight: Weight = :regular) -> Int? {
  if width(text, size, weight) <= room { none } else { room * 1000 / width(text, 1000, weight) }
}

// The content of a text element, in a smaller size if there is one.
pub fn set(text: Str, smaller: Int?) -> Html {
  size = smaller else return "{text}"
  "<tspan font-size='{size}'>{text}</tspan>"
}

expect width("Wendy", 1000) == 2888 and width("Wendy", 1000, :bold) == 3056
expect width("Zoe\u{308}", 16) == width("Zoe", 16) and width("花子", 16) == 40
expect width("\u{2068}דוד\u{2069}", 16) == width("דוד", 16)
expect width("щ", 1000) == 850 and width("ա", 1000) == 1150
expect smaller_size("WWW", 48, 16, :bold) is none and smaller_size("WWW", 47, 16, :bold) == 15

test "a smaller size is the largest that fits" (text: Text, weight: Weight) {
  size = smaller_size(text, 40, 16, weight) else return
  expect width(text, size, weight) <= 40 < width(text, size + 1, weight)
}
