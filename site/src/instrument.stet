// The canvas that has the coil and its dial.
import browser
import ./allowing
import ./dial
import ./journal
import ./lens
import ./picture/brush { Brush }
import ./picture/calendar_picture
import ./picture/coil_picture
import ./picture/dial_picture
import ./picture/polar { Polar }
import ./picture/scan_picture
import ./rules/diary { Day }
import ./rules/period
import ./wording

pub view Instrument() {
  <div class="instrument">
    <Face/>
    <p class="hub" class.shuffled={lens.rival is not none}>
      <strong>{wording.days(dial.setting)}</strong>
      if lens.rival is none { " days a turn" } else { " shuffled" }
    </p>
    if lens.picked_in_play is some(day) {
      <button class="small picked" on.click={set_aside(day)}>
        "Set {wording.date(day)} aside"
      </button>
    }
  </div>
}

// The button goes, so the focus returns to the dial, and the readout says what became of the night.
fn set_aside(day: Day) {
  if not allowing.make(:aside(first: day, last: day)) { return }
  Window.focus("face")
  lens.point_at_picked()
}

view Face() {
  var size = 0.0

  fn measure(canvas: HTMLCanvasElement) {
    ResizeObserver(_ => @size = canvas.get_bounding_client_rect().width).observe(canvas)
  }

  task paint {
    run while @size > 0.0
    restart on @size,
      lens.spiral,
      lens.shades,
      lens.diary,
      lens.colored,
      lens.pointed_day,
      lens.picked_in_play,
      journal.study,
      journal.scanned

    brush = Brush.on(document.element("canvas#face"), @size) else return
    coil_picture.paint_gaps(brush, journal.recorded, lens.spiral)
    coil_picture.paint_set_aside(brush, journal.set_aside, lens.spiral)
    coil_picture.paint_in_play(brush, lens.colored, lens.spiral, lens.shades)
    coil_picture.paint_rim(brush, lens.diary, lens.spiral, lens.shades)
    calendar_picture.paint(brush, journal.recorded, lens.spiral)
    for day in journal.study.changes() { coil_picture.paint_change(brush, lens.spiral, day) }
    if lens.pointed_day is some(day) { coil_picture.paint_pointer(brush, lens.spiral, day) }
    if lens.picked_in_play is some(day) { coil_picture.paint_pointer(brush, lens.spiral, day) }
    dial_picture.paint_scale(brush)
    if journal.scanned is some(scanned) { scan_picture.paint(brush, scanned, journal.marks) }
    dial_picture.paint_knob(brush, dial.setting)
  }

  <canvas
    id="face"
    class.held={dial.held is not none}
    tabindex="0"
    role="slider"
    aria-label="The dial that winds the coil"
    aria-valuemin={period.days(period.shortest)}
    aria-valuemax={period.days(period.longest)}
    aria-valuenow={period.days(dial.setting)}
    aria-valuetext="{wording.days(dial.setting)} days a turn"
    on.mount={measure(element)}
    on.pointerdown={touch(event)}
    on.pointermove={move(event)}
    on.pointerleave={if not event.touch { lens.stop_pointing() }}
    on.pointerup={dial.release(event.id)}
    on.pointercancel={dial.cancel_drag()}
    on.keydown={press(event)}
    on.blur={lens.stop_pointing()}
  ></canvas>
}

fn point_of(event: PointerEvent) -> Polar { Polar.of_pixel(event.x, event.y, event.width) }

fn touch(event: PointerEvent) {
  if event.button != 0 { return }
  lens.point_at(point_of(event))
  lens.pick()
  dial.grab(event.id, point_of(event))
}

fn move(event: PointerEvent) {
  if dial.held is none {
    lens.point_at(point_of(event))
  } else {
    dial.drag(event.id, point_of(event))
  }
}

fn press(event: KeyEvent) {
  if event.ctrl or event.alt or event.meta { return }
  turn = period.days(dial.setting).round().to_int_clamped()
  match event.key {
    "ArrowRight" if event.shift => lens.point_along(1)
    "ArrowLeft" if event.shift => lens.point_along(-1)
    "ArrowUp" if event.shift => lens.point_along(turn)
    "ArrowDown" if event.shift => lens.point_along(-turn)
    "ArrowRight" | "ArrowUp" => dial.loosen()
    "ArrowLeft" | "ArrowDown" => dial.tighten()
    "PageUp" => dial.turn_by(1.0)
    "PageDown" => dial.turn_by(-1.0)
    "Home" => dial.turn_to(period.shortest)
    "End" => dial.turn_to(period.longest)
    "Escape" => {
      dial.cancel_drag()
      lens.let_go()
    }
    else => return
  }

  event.prevent_default()
}
