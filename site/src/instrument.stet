// The canvas that has the coil on it.
import browser
import ./picture/brush { Brush }
import ./picture/coil_picture
import ./picture/shades { Shades }
import ./picture/spiral { Spiral }
import ./rules/coil { Winding }
import ./rules/diary { Diary }
import ./rules/period

pub view Instrument(diary: Diary) {
  var size = 0.0
  live spiral = Spiral(diary, Winding(diary, period.lunar_month))
  live shades = Shades(diary, :high)

  fn measure(canvas: HTMLCanvasElement) {
    ResizeObserver(_ => @size = canvas.get_bounding_client_rect().width).observe(canvas)
  }

  task paint {
    run while @size > 0.0
    restart on @size, @spiral, @shades

    canvas = document.element("canvas#face")
    brush = Brush.on(canvas, @size) else return
    coil_picture.paint(brush, diary, @spiral, @shades)
  }

  <canvas
    id="face"
    role="img"
    aria-label="The diary, wound into a coil"
    on.mount={measure(element)}
  ></canvas>
}
