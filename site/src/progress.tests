// A value of the wrong kind, a result that has lost its end or its start, or one with a stray mark.
type Damage = replaced(u8) | cut_short(u8) | cut_into(u8) | marked(u8)

const wrong_values: List<Text> = [
  `{"beats":"x","has_pearl":true}`,
  `{"beats":1.5,"has_pearl":true}`,
  `{"has_pearl":true}`,
  `{"beats":99999999999999999999,"has_pearl":true}`,
  `{"beats":9,"has_pearl":true,"has_knot":1}`,
  `{"beats":"}{","has_pearl":true}`,
  `{"beats":{},"has_pearl":true}`,
  `{}`,
  "[]",
  "null",
  "7",
  "",
]

const stray_marks: List<Text> = ["\{", "}", "\"", "[", ",", "é"]

fn damaged(written: Str, damage: Damage) -> Text {
  match damage {
    :replaced(pick) => wrong_values[Int(pick) % wrong_values.size]
    :cut_short(at) => written[..Int(at) % written.size]
    :cut_into(at) => written[1 + Int(at) % written.size..]
    :marked(pick) =>
      written.replace(`"beats":`, "\"beats\":{stray_marks[Int(pick) % stray_marks.size]}")
  }
}

test "whatever the damage to some results, just the others are read, and they outlast a save" (
  results: [(Best, Damage?)],
  latest: Best,
) {
  var entries = List<Text>(), whole = Progress {}
  for i, (best, damage) in results {
    name = levels.all.get(i)?.name else break
    written = json.encode(best)
    entries.push("\"{name}\":{damage.map(kind => damaged(written, kind)) else written}")
    if damage is none { whole.finished[name] = best }
  }

  // A last result that's cut short would take the next brace, and be the same as a whole one.
  is_open_ended = results.get(entries.size - 1)?.1 is some(:cut_short(_))
  text = "\{\"finished\":\{{entries.join(",")}{if is_open_ended { "" } else { "}}" }}"

  // A lost end and a later lost start can cancel out, and leave text that shows no damage.
  if whole.finished.size < entries.size and json.try_decode<Progress>(text) is not none { return }
  found = from_saved(text)
  if whole.finished.is_empty() and not results.is_empty() {
    expect found is none
    return
  }

  expect found == whole
  var next = found else return
  next.record("Frogging", latest)
  whole.record("Frogging", latest)
  expect from_saved(json.encode(next)) == whole
}

test "beside a damaged result, one from a later version of the page is still read" {
  text =
    `{"finished": {"Frogging": null, "Seam" : {"beats": 9, "has_pearl": true, "by": {"a": 1}}}}`
  found = from_saved(text) else panic("nothing was read")
  expect found.finished.size == 1 and found.finished["Seam"] == Best { beats: 9, has_pearl: true }
}

test "saved text that's cut short anywhere keeps just the results that came before the cut" {
  var saved = Progress {}
  for i, level in levels.all {
    saved.record(level.name, Best { beats: 100 + i, has_pearl: true })
  }

  text = each(json.encode(saved), json.pretty(json.encode(saved)))
  for end in 0..=text.size {
    count = min(text[..end].bytes.count(byte => byte == '}'), levels.all.size)
    finished = Map.of(levels.all[..count], level => (level.name, saved.finished[level.name]))
    expect from_saved(text[..end]) == if count == 0 { none } else { some(Progress { finished }) }
  }
}

test "a result is still found beside damage that's nested very deeply" {
  damage = `"a":{`.repeat(200_000) + "}".repeat(200_000)
  expect from_saved(damage + `"Zigzag":{"beats":300,"has_pearl":true}`)?.pearls() == 1
}

test "the best time and the pearl can come from different tries" {
  var progress = Progress {}
  progress.record("Casting On", Best { beats: 200, has_pearl: true })
  progress.record("Casting On", Best { beats: 90, has_pearl: false })
  progress.record("Frogging", Best { beats: 90, has_pearl: false })
  expect progress.finished.get("Casting On") == Best { beats: 90, has_pearl: true }
  expect progress.pearls() == 1 and progress.first_unfinished() == 1
}
