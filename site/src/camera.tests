test "what's under the pointer stays under it through a drag and a zoom" {
  var camera = Camera {}
  held = camera.to_world(vec2(100, 200))
  camera.drag(vec2(100, 200), vec2(300, 250), 2)
  expect camera.radius == 3.5
  expect (camera.to_screen(held) - vec2(300, 250)).length() < 0.01
}
