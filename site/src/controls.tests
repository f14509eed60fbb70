import ./rules/point { Way }

test "a tap between two beats is one step" {
  var controls = Controls()
  controls.press("KeyD", :walk(:right))
  controls.release("KeyD")
  expect controls.next([]) == :walk(:right)
  expect controls.next([]) == :rest
}

test "the later of two held directions wins, until it's let go" {
  var controls = Controls()
  controls.press("KeyD", :walk(:right))
  controls.press("KeyA", :walk(:left))
  expect controls.next([]) == :walk(:right)
  for _ in 0..3 { expect controls.next([]) == :walk(:left) }
  controls.release("KeyA")
  expect controls.next([]) == :walk(:right)
}

test "a held hook lets the crab walk until there's something to hook, and then happens once" {
  var controls = Controls()
  controls.press("KeyW", :launch(:hook))
  controls.press("KeyD", :walk(:right))
  expect controls.next([]) == :walk(:right)
  expect controls.next([:hook]) == :launch(:hook)
  expect controls.next([:hook]) == :walk(:right)
}

test "a tug that's pressed too early doesn't go off later" {
  var controls = Controls()
  controls.press("Space", :launch(:tug))
  expect controls.next([]) == :rest
  expect controls.next([:tug]) == :rest
}

test "a marker takes one beat from a held walk, and a refused one takes none and isn't tried again" {
  can_mark = each(true, false)
  var controls = Controls()
  controls.press("KeyD", :walk(:right))
  expect controls.next([]) == :walk(:right)
  controls.press("KeyE", :mark)
  expect controls.next([], can_mark: can_mark) == if can_mark { :mark } else { :walk(:right) }
  expect controls.next([], can_mark: true) == :walk(:right)
}

test "a step off a pin and a marker, tapped within one beat, mark that step's stitch" {
  var controls = Controls()
  controls.press("KeyD", :walk(:right))
  controls.press("KeyE", :mark)
  expect controls.next([], can_mark: false) == :walk(:right)
  expect controls.next([], can_mark: true) == :mark
}

type TapTime = Int where 0 <= it <= 150
type FrameTime = Int where 4 <= it <= 100

// A key that's down between two times, in milliseconds.
data Press { way: Way, from: Int, to: Int }

// The steps that these presses take, each with its time. The beats come on frames, as a session's
// do, and the frames are as far apart as each of `gaps` in turn.
fn steps_taken(presses: [Press], gaps: [Int]) -> List<(Way, Int)> {
  var controls = Controls(), steps = List<(Way, Int)>(), frames = 0, next_frame = 0, beats = 0
  for now in 0..(presses.last()?.to else 0) + 500 {
    for press in presses {
      if now == press.from { controls.press(press.way.name, :walk(press.way)) }
      if now == press.to { controls.release(press.way.name) }
    }

    if now < next_frame { continue }
    next_frame += gaps[frames % gaps.size]
    frames += 1
    while beats < now * 12 / 1000 {
      beats += 1
      if controls.next([]) is :walk(way) { steps.push((way, now)) }
    }
  }

  steps
}

test "however the frames fall, each press of 150 ms or less takes one step" (
  taps: [(Way, TapTime, u8)],
  gaps: [FrameTime; 5],
) {
  var presses = List<Press>(), start = 0
  for (way, time, pause) in taps {
    // They come no faster than the beats, since only three can wait.
    start += max(84, presses.last().map(last => last.to - last.from + 1) else 0) + pause
    presses.push(Press { way, from: start, to: start + time })
  }

  expect steps_taken(presses, gaps.map(gap => Int(gap))).map(step => step.0)
    == presses.map(press => press.way)
}

test "a hold steps on the next beat, again within about a quarter of a second, and then on each" {
  from = each(1000..1250)
  times =
    steps_taken([Press { way: :left, from, to: from + 1000 }], [17, 17, 16]).map(step => step.1)
  expect times[0] - from <= 84 and times[1] - from <= 250 and 10 <= times.size <= 12
  for i in 2..times.size { expect 83 <= times[i] - times[i - 1] <= 84 }
}
