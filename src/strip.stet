// The strip under a figure, which has lines of commentary with a dot in their rider's color.
import markup
import ./layout { bright_paper, ink }
import ./village { Start }

const height = 30

// The strip, and the gap between it and the figure's caption.
pub const height_with_gap = height + 8

// This is where the first line of text begins.
pub const text_x = 34
pub const baseline = 20

pub fn background(width: Int) -> Html {
  "<rect width='{width}' height='{height}' fill='{bright_paper}' stroke='{ink}'/>"
}

// It goes in front of the text that begins at (x, y).
pub fn dot(start: Start, x: Int, y: Int) -> Html {
  "<circle cx='{x - 15}' cy='{y - 5}' r='7' fill='{layout.color_of(start).fill}' stroke='{ink}'/>"
}
