// The player's best tries, which are kept in the browser by each level's name.
import json { Json }
import ./rules/game { Game, beats_per_second }
import ./rules/levels

pub data Best { beats: Int, has_pearl: Bool, has_knot: Bool = false }
pub Best is Json

// What a try has earned, which is nothing until it reaches the cool water.
pub fn earned_by(game: Game) -> Best? {
  claim (result is not none) == (game.outcome == :cooled)
  claim if result is some(best) {
    best.beats == game.beats and best.has_pearl == game.has_pearl
  }

  // A finish earns a knot just when it was made with less yarn than the level usually gives.
  claim if result is some(best) { best.has_knot == (game.crab.yarn.length < game.level.yarn) }

  if game.outcome != :cooled { return none }
  Best { beats: game.beats, has_pearl: game.has_pearl, has_knot: game.is_tight }
}

pub data Progress { finished: Map<Text, Best> = Map() }
pub Progress is Json

// A result is one pair of braces deep. This allows for a later version's, and keeps text that's
// nested without end from being read again at every depth.
const deepest_result = 4

// Reads saved text, or just the levels' results that are whole if some of it is damaged. With none
// of those, there's nothing to read.
pub fn from_saved(text: Str) -> Progress? {
  if json.try_decode<Progress>(text) is some(whole) { return whole }

  // The damage may have left it no longer JSON, so each pair of braces is tried by itself.
  var rescued = Progress {}, opened = List<Int>()
  for at, byte in text.bytes {
    if byte == '{' { opened.push(at) }
    if opened.size > deepest_result { opened.remove(0) }
    if byte != '}' { continue }
    start = opened.pop() else continue
    name = name_at_end_of(text[..start]) else continue
    best = read_result(text[start..=at]) else continue
    rescued.record(name, best)
  }

  if rescued.finished.is_empty() { none } else { rescued }
}

// A result that runs on into another level's has lost its end, so it isn't whole.
fn read_result(text: Str) -> Best? {
  best = try json.try_decode<Best>(text)
  if levels.all.any(level => text.contains("\"{level.name}\":")) { none } else { best }
}

// The name in text that ends with `"name":`.
fn name_at_end_of(text: Str) -> Str? {
  quoted = (try text.trim().strip_suffix(":")).trim()
  (try quoted.strip_suffix("\"")).cut_last('"').1
}

pub fn Progress.record(edit self, name: Str, latest: Best) {
  // A better try always counts.
  claim @finished.get(name) is some(kept)
    and kept.beats <= latest.beats
    and (kept.has_pearl or not latest.has_pearl)
    and (kept.has_knot or not latest.has_knot)

  // A worse try never costs a knot, a pearl or a best time.
  claim every level, before in old @finished {
    @finished.get(level) is some(after)
      and after.beats <= before.beats
      and (after.has_pearl or not before.has_pearl)
      and (after.has_knot or not before.has_knot)
  }

  // Nothing is kept that a try at that level didn't earn.
  claim every level, after in @finished {
    before = (old @finished).get(level)
    (after.beats == before?.beats or (level == name and after.beats == latest.beats))
      and (not after.has_pearl or before?.has_pearl == true or (level == name and latest.has_pearl))
      and (not after.has_knot or before?.has_knot == true or (level == name and latest.has_knot))
  }

  edit best = @finished.get_or_insert(name, latest)
  best.beats = min(best.beats, latest.beats)
  best.has_pearl = best.has_pearl or latest.has_pearl
  best.has_knot = best.has_knot or latest.has_knot
}

pub fn Progress.pearls(self) -> Int {
  levels.all.count(level => @finished.get(level.name)?.has_pearl else false)
}

pub fn Progress.first_unfinished(self) -> Int? {
  levels.all.find_where(level => not @finished.has(level.name))
}

pub fn time_taken(beats: Int) -> Text { "{(F64(beats) / F64(beats_per_second)).to_fixed(1)} s" }
