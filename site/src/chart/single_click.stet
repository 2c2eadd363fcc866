// Tells a click or a tap that stands alone from one that's part of a zoom.

// Zoomable takes two for a double if they end within about 350 ms and 24 pixels of each other.
// These are wider, so whatever it takes for one is never a single click here.
const double_time = 400ms
const double_reach = 40.0

// `on.single` gets a click's value once it's too late for a second click to follow it.
pub helper single_click<T: Copy + Owned>(on.single: T) {
  var last_lift: PointerEvent? = none
  var is_repeat = false
  var waiting: T? = none

  task wait_for_a_second {
    run while @waiting is not none

    await sleep(double_time)
    finish()
  }

  fn finish() {
    if @waiting.take() is some(clicked) { on.single(clicked) }
  }

  pub fn forget() { @waiting = none }

  // Call these two for every press in the frame, even where a click would have no value.
  pub fn press(event: PointerEvent) {
    @is_repeat = @last_lift is some(lift) and follows(lift, event)
    if @is_repeat { forget() } else { finish() }
  }

  pub fn lift(event: PointerEvent) { @last_lift = event }

  pub fn click(value: T) {
    if not @is_repeat { @waiting = value }
  }
}

fn follows(lift: PointerEvent, press: PointerEvent) -> Bool {
  press.time_stamp - lift.time_stamp <= F64(double_time.ms())
    and (press.client_x - lift.client_x).hypot(press.client_y - lift.client_y) <= double_reach
}
