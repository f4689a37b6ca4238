// Why rounding times to ticks can't lose an overlap.
part of spans

// A later time never has an earlier tick.
proof fn ticks_keep_order(window: Window, early: F64, late: F64) {
  require -far <= early <= late <= far
  claim window.tick(early) <= window.tick(late)
}

spec fn Window.ticks_span(self, start: F64, end: F64) -> Bool {
  @tick(start) <= @tick(end) and every time: F64 {
    if start <= time < end { @tick(start) <= @tick(time) <= @tick(end) }
  }
}

proof fn ticks_span(window: Window, start: F64, end: F64) {
  require -far <= start <= end <= far
  claim window.ticks_span(start, end)

  prove every time: F64 {
    if start <= time < end { window.tick(start) <= window.tick(time) <= window.tick(end) }
  } by {
    ticks_keep_order(window, start, time)
    ticks_keep_order(window, time, end)
  }
}
