// The diary that's open, and its scan.
import worker
import ./examples { Example }
import ./rules/scan { Scan }

pub var example = Example.moonstruck
var latest_scan: Scan? = none

pub live diary = @example.diary()

// This is none until the open diary has been scanned, so another diary's verdict is never shown.
pub live scanned: Scan? = if @latest_scan is some(it) and it.diary == @diary { it } else { none }

pub live marks = @scanned?.strongest() else []

task scan_diary {
  restart on @diary

  open = @diary
  @latest_scan = await worker.run(() => Scan(open)) else Scan(open)
}

pub fn open_example(chosen: Example) { @example = chosen }
