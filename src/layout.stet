// The textbook's inks, and blocks of type that stack down the page.
import markup
import ./direction
import ./typeface
import ./village { Start }

pub const paper = "#f8f2e2"
pub const bright_paper = "#fffcf2"  // for what has to stand out from the page or the map
pub const ink = "#2b2a26"
pub const faint_ink = "#6f6a5c"
pub const tint = "#eee5cd"

pub data Color { fill: Text, line: Text, lettering: Text }

const mustard = Color { fill: "#e3ac1e", line: "#a87808", lettering: ink }
const teal = Color { fill: "#14807e", line: "#0c5c5b", lettering: "#fff" }

pub fn color_of(start: Start) -> Color {
  match start {
    :gate => mustard
    :shed => teal
  }
}

pub const gutter = 40

// Something drawn from (0, 0) down to `height`. A printed sheet may end at any of its `breaks`,
// which are listed from the top down.
pub data Block { svg: Html, height: Int, breaks: List<Int> = [] }

pub fn Block.with_break_above(self) -> Block { Block { ..self, breaks: [0] + @breaks } }

pub fn space(height: Int) -> Block { Block { svg: "", height } }

pub fn stack(blocks: [Block]) -> Block {
  var parts = List<Html>(), breaks = List<Int>(), top = 0
  for block in blocks {
    if not block.svg.text().is_empty() { parts.push(block.placed(0, top)) }
    breaks.append(block.breaks.map(y => top + y))
    top += block.height
  }

  Block { svg: Html.join(parts), height: top, breaks }
}

pub fn beside(left: Block, right: Block, right_x: Int) -> Block {
  Block { svg: "{left.svg}{right.placed(right_x, 0)}", height: max(left.height, right.height) }
}

pub fn Block.placed(self, x: Int, y: Int) -> Html {
  "<g transform='translate({x} {y})'>{@svg}</g>\n"
}

pub fn heading(title: Str, width: Int) -> Block {
  svg: Html = """
    <text y='18' font-size='20' font-weight='bold'>{title}</text>
    <path d='M0 27H{width}' stroke='{ink}'/>
    """
  Block { svg, height: 38 }
}

// SVG doesn't wrap text, so lines are broken by a cautious guess at the width of ordinary words in
// Times, and sooner if a name makes them wider than that.
const percent_of_size_per_char = 43

// A line may stray this many pixels into the gutter.
const overhang = 3

// `lead_in` is set in bold at the start of the first line.
pub fn paragraph(text: Str, width: Int, size: Int = 16, lead_in: Str = "") -> Block {
  line_height = size * 4 / 3
  lines = wrap("{lead_in} {text}", line => {
    direction.count_without_marks(line) <= width * 100 / (size * percent_of_size_per_char)
      and line_width(line, size, lead_in) <= width + overhang
  })

  var parts = List<Html>()
  for index, line in lines {
    content: Html = if index == 0 and not lead_in.is_empty() {
      "<tspan font-weight='bold'>{lead_in}</tspan>{line.trim_prefix(lead_in)}"
    } else {
      "{line}"
    }

    parts.push("<text y='{size + index * line_height}'>{content}</text>")
  }

  Block { svg: "<g font-size='{size}'>{parts}</g>", height: lines.size * line_height }
}

fn line_width(line: Str, size: Int, lead_in: Str) -> Int {
  rest = line.strip_prefix(lead_in) else return typeface.width(line, size)
  typeface.width(lead_in, size, :bold) + typeface.width(rest, size)
}

fn wrap(text: Str, fits: fn(Str) -> Bool) -> List<Text> {
  var lines = List<Text>()
  for word in direction.unbreakable_words(text) {
    if edit lines.last() is some(line) and fits("{line} {word}") {
      line.add(" {word}")
    } else {
      lines.push(word)
    }
  }

  lines
}

expect wrap(" Why is  Brian wet?", line => line.size <= 12) == ["Why is Brian", "wet?"]
expect wrap("a waterlogged boy", line => line.size <= 5) == ["a", "waterlogged", "boy"]
expect stack([paragraph("one two", 30, size: 15), space(7)]).height == 47
expect stack([space(5), stack([space(7), space(9).with_break_above()])]).breaks == [12]
expect paragraph("iii iii", 60).height == 21 and paragraph("WWW WWW", 60).height == 42
