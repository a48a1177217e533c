// The colors and the small shapes that the drawings share.
import browser
import math { tau }

pub type Pen = CanvasRenderingContext2D

pub const night = "#17123a"
pub const cream = "#fff3dc"
pub const gold = "#ffd166"
pub const red = "#f0435a"

const word_colors: List<Text> = ["#ff7a8a", "#4fe3c1", "#ffb454", "#7cc4ff", "#d9a6ff"]

pub fn word_color(word: Size) -> Text { word_colors[word % word_colors.size] }

pub fn disc(pen: Pen, x: F64, y: F64, radius: F64, color: Str) {
  pen.fill_style = color
  pen.begin_path()
  pen.arc(x, y, radius, 0, tau)
  pen.fill()
}

pub fn slab(pen: Pen, x: F64, y: F64, width: F64, height: F64, radius: F64, color: Str) {
  pen.fill_style = color
  pen.begin_path()
  pen.round_rect(x, y, width, height, radius)
  pen.fill()
}

pub fn polygon(pen: Pen, corners: [(F64, F64)], color: Str) {
  pen.fill_style = color
  pen.begin_path()
  for (x, y) in corners { pen.line_to(x, y) }
  pen.fill()
}

// Adds a straight line to the pen's path.
pub fn segment(pen: Pen, x: F64, y: F64, to_x: F64, to_y: F64) {
  pen.move_to(x, y)
  pen.line_to(to_x, to_y)
}

pub fn stroke(pen: Pen, width: F64, color: Str) {
  pen.line_width = width
  pen.stroke_style = color
  pen.stroke()
}

pub fn set_font(pen: Pen, size: F64) {
  pen.font = "800 {size}px ui-rounded, 'Trebuchet MS', system-ui, sans-serif"
}

// Some text fonts have plain outlines of a few emoji, so this asks for the colored ones by name.
pub fn emoji(pen: Pen, face: Str, x: F64, y: F64, size: F64) {
  pen.font = "{size}px 'Apple Color Emoji', 'Segoe UI Emoji', 'Noto Color Emoji', sans-serif"
  fill_centered(pen, face, x, y, cream)
}

// Writes text that's centered on a point.
pub fn write(pen: Pen, text: Str, x: F64, y: F64, size: F64, color: Str) {
  set_font(pen, size)
  fill_centered(pen, text, x, y + size * 0.05, color)
}

fn fill_centered(pen: Pen, text: Str, x: F64, y: F64, color: Str) {
  pen.text_align = :center
  pen.text_baseline = :middle
  pen.fill_style = color
  pen.fill_text(text, x, y)
}

// Writes a label on a dark pill that's centered on a point.
pub fn tag(pen: Pen, text: Str, x: F64, y: F64, size: F64, color: Str) {
  set_font(pen, size)
  width = pen.measure_text(text).width + size
  slab(pen, x - width / 2.0, y - size * 0.8, width, size * 1.6, size * 0.8, "rgb(23 18 58 / 0.85)")
  write(pen, text, x, y, size, color)
}

// A number from 0 to 1 that looks random, but is the same in every frame.
pub fn scatter(index: Int, salt: F64) -> F64 {
  ((F64(index) * 127.1 + salt * 311.7).sin() * 43758.5453).floor_mod(1.0)
}
