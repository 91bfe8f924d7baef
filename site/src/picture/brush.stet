// Draws round shapes on a square canvas, in the face's own units.
import browser
import math { tau }
import ./polar { Polar }

// The scale is how many CSS pixels there are from the middle of the canvas to its edge.
pub data Brush { pen: CanvasRenderingContext2D, scale: F64 }

// Wipes the canvas, and gives it as many pixels as the screen has.
pub fn Brush.on(canvas: HTMLCanvasElement, size: F64) -> Brush? {
  pixels = (size * window.device_pixel_ratio).round().to_int_clamped(1, 4096)
  if canvas.width != pixels or canvas.height != pixels {
    canvas.width = pixels
    canvas.height = pixels
  }

  pen = try canvas.get_context("2d")
  (zoom, middle) = (F64(pixels) / size, F64(pixels) / 2.0)
  pen.set_transform(zoom, 0, 0, zoom, middle, middle)
  pen.clear_rect(-size, -size, 2.0 * size, 2.0 * size)
  Brush { pen, scale: size / 2.0 }
}

pub fn Brush.pixels(self, count: F64) -> F64 { count / @scale }

// Strokes an arc that has its middle at a point. With a pitch it's a piece of a spiral, which is
// very nearly an arc whose center is a little to one side.
pub fn Brush.arc(self, middle: Polar, turns: F64, width: F64, color: Str, pitch: F64 = 0.0) {
  center = Polar { angle: middle.angle + 0.25, radius: pitch / tau }
  heading = (middle.angle - 0.25) * tau - center.radius.atan2(middle.radius)
  radius = middle.radius.hypot(center.radius) * @scale
  reach = turns * tau / 2.0
  @pen.begin_path()
  @pen.arc(center.x() * @scale, center.y() * @scale, radius, heading - reach, heading + reach)
  @stroke(width, color)
}

pub fn Brush.stroke(self, width: F64, color: Str) {
  @pen.line_width = width * @scale
  @pen.stroke_style = color
  @pen.stroke()
}

pub fn Brush.fill(self, color: Str) {
  @pen.fill_style = color
  @pen.fill()
}

// Begins a path through the points, for `stroke` or `fill`.
pub fn Brush.trace(self, points: [Polar]) {
  @pen.begin_path()
  for point in points { @pen.line_to(point.x() * @scale, point.y() * @scale) }
}

pub fn Brush.spoke(self, angle: F64, from: F64, to: F64, width: F64, color: Str) {
  @trace([Polar { angle, radius: from }, Polar { angle, radius: to }])
  @stroke(width, color)
}

pub fn Brush.disc(self, center: Polar, radius: F64, color: Str) {
  @pen.begin_path()
  @pen.arc(center.x() * @scale, center.y() * @scale, radius * @scale, 0, tau)
  @fill(color)
}

// Writes along the circle that a point is on, and never upside down.
pub fn Brush.label(self, text: Str, middle: Polar, color: Str, weight: Int = 400) {
  is_below = middle.y() > 0.0
  @pen.save()
  @pen.translate(middle.x() * @scale, middle.y() * @scale)
  @pen.rotate((if is_below { middle.angle + 0.5 } else { middle.angle }) * tau)
  @pen.font = "{weight} {max(10.0, @scale * 0.037).round()}px system-ui, sans-serif"
  @pen.text_align = :center
  @pen.text_baseline = :middle
  @pen.fill_style = color
  @pen.fill_text(text, 0, 0)
  @pen.restore()
}
