// Draws shapes in space on a 2D canvas.
import browser
import math { tau }
import vectors { vec2 }
import ../rules/outline { Spot }
import ../rules/space { Vector, outward }
import ./camera { Lens }
import ./colors { Color }

pub data Painter { pen: CanvasRenderingContext2D, lens: Lens }

pub fn size_of(canvas: HTMLCanvasElement) -> Spot {
  vec2(F64(canvas.client_width), F64(canvas.client_height))
}

// Wipes a canvas that's shown at this size, and gives it as many pixels as the screen has there.
pub fn Painter.begin(canvas: HTMLCanvasElement, size: Spot, lens: Lens) -> Painter? {
  pen = try canvas.get_context("2d")
  density = window.device_pixel_ratio
  width = (size.x * density).round().to_int_clamped()
  height = (size.y * density).round().to_int_clamped()
  if canvas.width != width { canvas.width = width }
  if canvas.height != height { canvas.height = height }
  pen.reset_transform()
  pen.clear_rect(0, 0, width, height)
  pen.scale(density, density)
  pen.line_cap = :round
  pen.line_join = :round
  Painter { pen, lens }
}

// Adds a shape to the pen's path.
pub fn Painter.add_shape(self, shape: [Vector]) {
  @add_line(shape)
  @pen.close_path()
}

fn Painter.add_line(self, places: [Vector]) {
  for i, place in places {
    spot = @lens.project(place)
    if i == 0 { @pen.move_to(spot.x, spot.y) } else { @pen.line_to(spot.x, spot.y) }
  }
}

pub fn Painter.fill(self, shape: [Vector], color: Color) {
  @pen.begin_path()
  @add_shape(shape)
  @fill_path(color)
}

// Fills a shape with a color that changes from one place to another.
pub fn Painter.fill_blend(self, shape: [Vector], from: (Vector, Color), to: (Vector, Color)) {
  (start, end) = (@lens.project(from.0), @lens.project(to.0))
  gradient = @pen.create_linear_gradient(start.x, start.y, end.x, end.y)
  gradient.add_color_stop(0, from.1.css())
  gradient.add_color_stop(1, to.1.css())
  @pen.begin_path()
  @add_shape(shape)
  @pen.fill_style = gradient
  @pen.fill()
}

// Widths are in pixels.
pub fn Painter.outline(self, shape: [Vector], color: Color, width: F64) {
  @pen.begin_path()
  @add_shape(shape)
  @stroke_path(color, width)
}

pub fn Painter.line(self, places: [Vector], color: Color, width: F64) {
  @pen.begin_path()
  @add_line(places)
  @stroke_path(color, width)
}

pub fn Painter.tie(self, from: Spot, to: Spot, color: Color, width: F64) {
  @pen.begin_path()
  for spot in [from, to] { @pen.line_to(spot.x, spot.y) }
  @stroke_path(color, width)
}

pub fn Painter.dot(self, spot: Spot, radius: F64, color: Color) {
  @pen.begin_path()
  @pen.arc(spot.x, spot.y, radius, 0, tau)
  @fill_path(color)
}

pub fn Painter.square(self, middle: Spot, side: F64, color: Color) {
  @pen.begin_path()
  @pen.round_rect(middle.x - side / 2.0, middle.y - side / 2.0, side, side, side / 6.0)
  @fill_path(color)
}

pub fn Painter.arrowhead(self, base: Spot, length: Spot, color: Color) {
  wing = length.perpendicular() * 0.8
  @pen.begin_path()
  for spot in [base + length, base + wing, base - wing] { @pen.line_to(spot.x, spot.y) }
  @fill_path(color)
}

fn Painter.fill_path(self, color: Color) {
  @pen.fill_style = color.css()
  @pen.fill()
}

pub fn Painter.stroke_path(self, color: Color, width: F64) {
  @pen.stroke_style = color.css()
  @pen.line_width = width
  @pen.stroke()
}

pub fn Painter.write(self, text: Str, middle: Spot, height: F64, color: Color) {
  @pen.font = "700 {height}px system-ui, sans-serif"
  @pen.text_align = :center
  @pen.fill_style = color.css()
  @pen.fill_text(text, middle.x, middle.y + 0.36 * height)
}

// Writes on a level surface, with the tops of the letters pointing `ahead`.
pub fn Painter.engrave(self, text: Str, place: Vector, ahead: Vector, color: Color) {
  middle = @lens.project(place)
  across = @lens.project(place + ahead.cross(outward(:top))) - middle
  down = @lens.project(place - ahead) - middle
  @pen.save()
  @pen.transform(across.x, across.y, down.x, down.y, middle.x, middle.y)
  @write(text, vec2(0.0, 0.0), 140.0, color)
  @pen.restore()
}

// Only what falls inside the shape is drawn.
pub fn Painter.within(self, shape: [Vector], draw: fn()) {
  @pen.save()
  @pen.begin_path()
  @add_shape(shape)
  @pen.clip()
  draw()
  @pen.restore()
}

pub fn Painter.faded(self, opacity: F64, draw: fn()) {
  if opacity <= 0.0 { return }
  @pen.save()
  @pen.global_alpha = @pen.global_alpha * opacity
  draw()
  @pen.restore()
}

pub fn Painter.dashed(self, pattern: [F64], draw: fn()) {
  @pen.save()
  @pen.set_line_dash(pattern)
  draw()
  @pen.restore()
}
