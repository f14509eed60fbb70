test "a tap between two beats is one step" {
  var controls = Controls()
  controls.press("KeyD", :walk(:right))
  controls.release("KeyD")
  expect controls.next([]) == :walk(:right)
  expect controls.next([]) == :rest
}

test "the later of two held directions wins, until it's let go" {
  var controls = Controls()
  controls.press("KeyD", :walk(:right))
  controls.press("KeyA", :walk(:left))
  expect controls.next([]) == :walk(:right)
  for _ in 0..3 { expect controls.next([]) == :walk(:left) }
  controls.release("KeyA")
  expect controls.next([]) == :walk(:right)
}

test "a held hook lets the crab walk until there's something to hook, and then happens once" {
  var controls = Controls()
  controls.press("KeyW", :launch(:hook))
  controls.press("KeyD", :walk(:right))
  expect controls.next([]) == :walk(:right)
  expect controls.next([:hook]) == :launch(:hook)
  expect controls.next([:hook]) == :walk(:right)
}

test "a tug that's pressed too early doesn't go off later" {
  var controls = Controls()
  controls.press("Space", :launch(:tug))
  expect controls.next([]) == :rest
  expect controls.next([:tug]) == :rest
}

test "a marker takes one beat from a held walk, and a refused one takes none and isn't tried again" {
  can_mark = each(true, false)
  var controls = Controls()
  controls.press("KeyD", :walk(:right))
  expect controls.next([]) == :walk(:right)
  controls.press("KeyE", :mark)
  expect controls.next([], can_mark: can_mark) == if can_mark { :mark } else { :walk(:right) }
  expect controls.next([], can_mark: true) == :walk(:right)
}

test "a step off a pin and a marker, tapped within one beat, mark that step's stitch" {
  var controls = Controls()
  controls.press("KeyD", :walk(:right))
  controls.press("KeyE", :mark)
  expect controls.next([], can_mark: false) == :walk(:right)
  expect controls.next([], can_mark: true) == :mark
}
