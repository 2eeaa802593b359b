// Small helpers for drawing on a canvas.
import browser
import math { tau }
import ../rules/animals { Side }
import ./layout { Point }

pub type Pen = CanvasRenderingContext2D

pub fn side_color(side: Side, opacity: F64 = 1.0) -> Text {
  if side == :russet { "rgb(200 72 22 / {opacity})" } else { "rgb(28 104 178 / {opacity})" }
}

// A canvas comes back from a graphics reset blank and unscaled. Losing its size has `fit` redo it.
pub fn pen_of(canvas: HTMLCanvasElement) -> Pen? {
  canvas.on_contextrestored(_ => canvas.width = 0)
  canvas.get_context("2d")
}

// Gives a canvas a pixel for each of the screen's, and has its pen use the picture's units. Returns
// true if that changed its size, which wipes it.
pub fn fit(canvas: HTMLCanvasElement, pen: Pen) -> Bool {
  pixels = (F64(canvas.client_width) * window.device_pixel_ratio).to_int_clamped(1, 2600)
  scale = F64(pixels) / layout.width
  rows = (layout.height * scale).to_int_clamped(1, 2600)
  if canvas.width == pixels and canvas.height == rows { return false }

  canvas.width = pixels
  canvas.height = rows
  pen.scale(scale, scale)
  true
}

pub fn wipe(pen: Pen) { pen.clear_rect(0, 0, layout.width, layout.height) }

pub fn trace_oval(pen: Pen, at: Point, across: F64, down: F64) {
  pen.begin_path()
  pen.ellipse(at.x, at.y, across, down, 0, 0, tau)
}

pub fn fill_oval(pen: Pen, at: Point, across: F64, down: F64, color: Str) {
  pen.fill_style = color
  trace_oval(pen, at, across, down)
  pen.fill()
}

// The outline is written as an SVG path.
pub fn fill_shape(pen: Pen, outline: Str, color: Str) {
  pen.fill_style = color
  pen.fill(Path2D(outline))
}

// An oval that fades from one color in its middle to another at its edge.
pub fn glow(pen: Pen, at: Point, across: F64, down: F64, inner: Str, outer: Str) {
  pen.save()
  pen.translate(at.x, at.y)
  pen.scale(across, down)
  fade = pen.create_radial_gradient(0, 0, 0, 0, 0, 1)
  fade.add_color_stop(0, inner)
  fade.add_color_stop(1, outer)
  pen.fill_style = fade
  pen.fill_rect(-1, -1, 2, 2)
  pen.restore()
}
