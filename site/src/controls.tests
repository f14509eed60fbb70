import ./events
import ./rules/game { Game }
import ./rules/levels
import ./rules/point { Way }
import ./rules/route

// By now, a key that went down at 0 and is still down is being held.
const later = 200.0

const everything: List<Command> = [:launch(:hook), :launch(:drop), :launch(:tug), :mark]

test "a tap between two beats is one step" {
  var controls = Controls()
  controls.press("KeyD", :walk(:right), 0)
  controls.release("KeyD")
  expect controls.next([], later) == :walk(:right)
  expect controls.next([], later) == :rest
}

test "the later of two held directions wins, until it's let go" {
  var controls = Controls()
  controls.press("KeyD", :walk(:right), 0)
  controls.press("KeyA", :walk(:left), 0)
  expect controls.next([], later) == :walk(:right)
  for _ in 0..3 { expect controls.next([], later) == :walk(:left) }
  controls.release("KeyA")
  expect controls.next([], later) == :walk(:right)
}

test "a tap against a held direction is one step back, and then the hold goes on" {
  var controls = Controls()
  controls.press("KeyD", :walk(:right), 0)
  expect controls.next([], 80) == :walk(:right)
  controls.press("KeyA", :walk(:left), 300)
  expect controls.next([], 330) == :walk(:left)
  expect controls.next([], 413) == :rest
  controls.release("KeyA")
  expect controls.next([], 496) == :walk(:right)
}

test "a hook that has only just been pressed goes at its first chance" {
  var controls = Controls()
  controls.press("KeyW", :launch(:hook), 0)
  expect controls.next([], 10) == :rest
  expect controls.next([:launch(:hook)], 93) == :launch(:hook)
}

test "a held hook lets the crab walk until there's something to hook, and then happens once" {
  var controls = Controls()
  controls.press("KeyW", :launch(:hook), 0)
  controls.press("KeyD", :walk(:right), 0)
  expect controls.next([], later) == :walk(:right)
  expect controls.next([:launch(:hook)], later) == :launch(:hook)
  expect controls.next([:launch(:hook)], later) == :walk(:right)
}

test "a tug that's pressed too early doesn't go off later" {
  var controls = Controls()
  controls.press("Space", :launch(:tug), 0)
  expect controls.next([], later) == :rest
  expect controls.next([:launch(:tug)], later) == :rest
}

test "a marker takes one beat from a held walk, and a refused one takes none and isn't tried again" {
  can_mark = each(true, false)
  allowed: List<Command> = if can_mark { [:mark] } else { [] }
  var controls = Controls()
  controls.press("KeyD", :walk(:right), 0)
  expect controls.next([], later) == :walk(:right)
  controls.press("KeyE", :mark, 0)
  expect controls.next(allowed, later) == if can_mark { :mark } else { :walk(:right) }
  expect controls.next([:mark], later) == :walk(:right)
}

test "a step off a pin and a marker, pressed within one beat, mark that step's stitch" {
  var controls = Controls()
  controls.press("KeyD", :walk(:right), 0)
  controls.press("KeyE", :mark, 0)
  expect controls.next([], later) == :walk(:right)
  expect controls.next([:mark], later) == :mark
}

type TapTime = Int where 0 <= it <= 150
type FrameTime = Int where 4 <= it <= 100

// A key that's down between two times, in milliseconds.
data Press { way: Way, from: Int, to: Int }

// The steps that these presses take, each with its time. The beats come on frames, as a session's
// do, and the frames are as far apart as each of `gaps` in turn.
fn steps_taken(presses: [Press], gaps: [Int]) -> List<(Way, Int)> {
  var controls = Controls(), steps = List<(Way, Int)>(), frames = 0, next_frame = 0, beats = 0
  for now in 0..(presses.last()?.to else 0) + 500 {
    for press in presses {
      if now == press.from { controls.press(press.way.name, :walk(press.way), F64(now)) }
      if now == press.to { controls.release(press.way.name) }
    }

    if now < next_frame { continue }
    next_frame += gaps[frames % gaps.size]
    frames += 1
    while beats < now * 12 / 1000 {
      beats += 1
      if controls.next([], F64(now)) is :walk(way) { steps.push((way, now)) }
    }
  }

  steps
}

test "however the frames fall, each press of 150 ms or less takes one step" (
  taps: [(Way, TapTime, u8)],
  gaps: [FrameTime; 5],
) {
  var presses = List<Press>(), start = 0
  for (way, time, pause) in taps {
    // They come no faster than the beats, since only three can wait.
    start += max(84, presses.last().map(last => last.to - last.from + 1) else 0) + pause
    presses.push(Press { way, from: start, to: start + time })
  }

  expect steps_taken(presses, gaps.map(gap => Int(gap))).map(step => step.0)
    == presses.map(press => press.way)
}

test "a hold steps on the next beat, again within about a quarter of a second, and then on each" {
  from = each(1000..1250)
  times =
    steps_taken([Press { way: :left, from, to: from + 1000 }], [17, 17, 16]).map(step => step.1)
  expect times[0] - from <= 84 and times[1] - from <= 250 and 10 <= times.size <= 12
  for i in 2..times.size { expect 83 <= times[i] - times[i - 1] <= 84 }
}

// A key that goes down just before a beat isn't a hold by the next, so each walk here loses a beat.
test "every route gets the pearl and the cool water, even with each key pressed at the worst moment" {
  var game = Game(levels.all[each(0..levels.all.size)], is_tight: each(false, true))
  var controls = Controls(), held = Command.rest
  for command in route.commands(game) {
    if command != held {
      controls.release("key")
      if command != :rest {
        controls.press("key", command, F64(game.beats) * 1000.0 / 12.0)
      }

      held = command
    }

    while game.outcome is none {
      before = copy game
      given = controls.next(everything, F64(game.beats) * 1000.0 / 12.0)
      game.beat(given)

      // After each row, the key is let go and has to be pressed again.
      if events.between(before, game).any(event => event is :buckled(_)) {
        controls.release("key")
        held = :rest
      }

      if given == command { break }
    }
  }

  expect game.outcome == :cooled and game.has_pearl
}
