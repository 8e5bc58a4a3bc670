import ./helpers { Notch, between, is_close }

const finger = Fingertip { stiffness: 200.0, press: 60.0 }

fn lift_to(free_height: F64) -> Lift {
  Lift { stiffness: 100.0, free_height, drag: 10.0, stop_height: 0.75 }
}

test "a rising dot meets the skin, lifts the finger and then hits the stop" {
  expect is_close(lift_to(0.05).height_under(finger), -0.05)
  expect is_close(lift_to(0.7).height_under(finger), 0.2)
  expect is_close(lift_to(1.2).height_under(finger), 0.5)
  expect lift_to(2.0).height_under(finger) == 0.75
}

test "the holding force is what's left after the pin's drag" {
  expect is_close(lift_to(1.2).holding_force(0.5), 60.0)
  expect lift_to(0.55).holding_force(0.5) == 0.0
  expect lift_to(2.0).holding_force(0.8) == 0.0
}

test "a pin pushes on its strip and never pulls" {
  expect is_close(lift_to(1.2).load_below(0.0), 120.0)
  expect lift_to(0.5).load_below(0.75) == 0.0
}

test "the forces on the pin balance" (strip: Notch, free: Notch, skin: Notch, press: Notch) {
  lift = Lift { ..lift_to(between(-0.5, 3.0, free)), stiffness: between(5.0, 500.0, strip) }
  reader = Fingertip { stiffness: between(10.0, 900.0, skin), press: between(0.0, 200.0, press) }
  height = lift.height_under(reader)

  from_finger = min(reader.stiffness * max(height, 0.0), reader.press)
  on_stop = lift.stiffness * (lift.free_height - height) - lift.drag - from_finger
  expect height <= 0.75
  expect on_stop >= -1e-9
  expect height == 0.75 or on_stop <= 1e-9
}
