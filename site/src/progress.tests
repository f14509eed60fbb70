// A value of the wrong kind, a result that has lost its end or its start, or one with a stray mark.
type Damage = replaced(u8) | cut_short(u8) | cut_into(u8) | marked(u8)

const wrong_values: List<Text> = [
  `{"beats":"x","has_pearl":true}`,
  `{"beats":1.5,"has_pearl":true}`,
  `{"has_pearl":true}`,
  `{"beats":99999999999999999999,"has_pearl":true}`,
  `{"beats":9,"has_pearl":true,"has_knot":1}`,
  `{"beats":"}{","has_pearl":true}`,
  `{"beats":{},"has_pearl":true}`,
  `{}`,
  "[]",
  "null",
  "7",
  "",
]

const stray_marks: List<Text> = ["\{", "}", "\"", "[", ",", "é"]

fn damaged(written: Str, damage: Damage) -> Text {
  match damage {
    :replaced(pick) => wrong_values[Int(pick) % wrong_values.size]
    :cut_short(at) => written[..Int(at) % written.size]
    :cut_into(at) => written[1 + Int(at) % written.size..]
    :marked(pick) =>
      written.replace(`"beats":`, "\"beats\":{stray_marks[Int(pick) % stray_marks.size]}")
  }
}

// What the page reads from saved text.
fn read_back(text: Str) -> Progress? { json.try_decode<Progress>(text) }

test "whatever the damage to some results, just the others are read, and they outlast a save" (
  results: [(Best, Damage?)],
  latest: Best,
) {
  var entries = List<Text>(), whole = Progress {}
  for i, (best, damage) in results {
    name = levels.all.get(i)?.name else "Level {i + 1}"
    written = json.encode(best)
    entries.push("\"{name}\":{damage.map(kind => damaged(written, kind)) else written}")
    if damage is none { whole.finished[name] = best }
  }

  found = read_back("\{\"finished\":\{{entries.join(",")}}}")
  if whole.finished.is_empty() and not results.is_empty() {
    expect found is none
    return
  }

  expect found == whole
  var next = found else return
  next.record("Frogging", latest)
  whole.record("Frogging", latest)
  expect read_back(json.encode(next)) == whole
}

test "saved text that's cut short anywhere keeps just the results that came before the cut" {
  var saved = Progress {}
  for i, level in levels.all {
    saved.record(level.name, Best { beats: 100 + i, has_pearl: true })
  }

  text = each(json.encode(saved), json.pretty(json.encode(saved)))
  for end in 0..=text.size {
    count = min(text[..end].bytes.count(byte => byte == '}'), levels.all.size)
    finished = Map.of(levels.all[..count], level => (level.name, saved.finished[level.name]))
    expect read_back(text[..end]) == if count == 0 { none } else { some(Progress { finished }) }
  }
}
