// The diary that's open.
import ./examples { Example }

pub var example = Example.moonstruck

pub live diary = @example.diary()
