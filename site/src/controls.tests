test "a tap between two beats is one step" {
  var controls = Controls()
  controls.press("KeyD", :walk(:right))
  controls.release("KeyD")
  expect controls.next([]) == :walk(:right)
  expect controls.next([]) == :rest
}

test "the later of two held directions wins, until it's let go" {
  var controls = Controls()
  controls.press("KeyD", :walk(:right))
  controls.press("KeyA", :walk(:left))
  expect controls.next([]) == :walk(:right)
  for _ in 0..3 { expect controls.next([]) == :walk(:left) }
  controls.release("KeyA")
  expect controls.next([]) == :walk(:right)
}

test "a held hook lets the crab walk until there's something to hook, and then happens once" {
  var controls = Controls()
  controls.press("KeyW", :launch(:hook))
  controls.press("KeyD", :walk(:right))
  expect controls.next([]) == :walk(:right)
  expect controls.next([:hook]) == :launch(:hook)
  expect controls.next([:hook]) == :walk(:right)
}

test "a tug that's pressed too early doesn't go off later" {
  var controls = Controls()
  controls.press("Space", :launch(:tug))
  expect controls.next([]) == :rest
  expect controls.next([:tug]) == :rest
}
