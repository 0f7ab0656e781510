const frame = Vector(900.0, 600.0)

test "zooming keeps the point under the pointer where it is" {
  before = Camera.overview(frame)
  pivot = Vector(300.0, 200.0)
  after = before.steered(pivot, Vector {}, 8.0)
  expect after.scale == before.scale * 8.0
  expect after.to_screen(before.point_under(pivot)).distance_to(pivot) < 0.001
}

test "zooming all the way out brings back the whole orchard" {
  lost = Camera.close_up(frame, Vector(400.0, -20.0))
  expect lost.steered(Vector {}, Vector(5000.0, 0.0), 0.0) == Camera.overview(frame)
}

test "a close-up is still a close-up on a phone" {
  phone = Vector(390.0, 400.0)
  scale = Camera.close_up(frame, Vector {}).reframed(phone).scale
  expect (scale - Camera.close_up(phone, Vector {}).scale).abs() < 0.001
}

test "a flight between distant farms rises until it sees both" {
  (here, there) = (Vector(-300.0, -300.0), Vector(200.0, -400.0))
  (start, goal) = (Camera.close_up(frame, here), Camera.close_up(frame, there))
  expect start.flown(goal, 0.0).middle.distance_to(here) < 0.001
  expect start.flown(goal, 0.5).sees(here, 0.0) and start.flown(goal, 0.5).sees(there, 0.0)
  expect start.flown(goal, 0.999).middle.distance_to(there) < 0.1
  expect start.flown(start, 0.5).middle == here
}
