import json
import random
import ./site { refusal, refusal_with, sample }

// Why a site is refused if two of its things of one kind have these names.
fn refusal_of_names(kind: Str, first: Str, second: Str) -> Text {
  source = match kind {
    "antennas" => sample.replace(`"top"`, "FIRST").replace(`"low"`, "SECOND")
    "transmitters" =>
      sample.replace(`"T"`, `FIRST, "frequency_hz": 150000, "power_dbm": 40}, {"name": SECOND`)
    else => sample.replace(`"R"`, `FIRST, "low_hz": 100, "high_hz": 200000}, {"name": SECOND`)
  }

  refusal(source.replace("FIRST", json.quote(first)).replace("SECOND", json.quote(second)))
}

test "a name can't be used twice by typing it another way" {
  (first, second) =
    each(("police", "police\u{200b}"), ("Z\u{fc}rich", "Zu\u{308}rich"), ("Fire 1", "Fire\u{a0}1"))

  expect refusal_of_names("transmitters", first, second)
    == "two transmitters are named \"{max(first, second)}\""
}

test "an invisible character can't stand for a name, or hide a space at its end" {
  expect refusal_with(`"T"`, each(`"\u200b"`, `"T \u200b"`, `"\ufeff T"`))
    == "antennas[1].transmitters[0].name: must be printable text, with no space at either end"
}

// Each row is one thing that a reader sees, and the ways to type it. No two rows look alike.
const glyphs: List<List<Text>> = [
  ["u"],
  ["U"],
  ["\u{fc}", "u\u{308}", "u\u{34f}\u{308}"],
  ["\u{1ec7}", "e\u{323}\u{302}", "e\u{302}\u{323}"],
  ["\u{d55c}", "\u{1112}\u{1161}\u{11ab}"],
  ["2"],
  ["\u{b2}"],
  [" ", "\u{a0}", "\u{2009}", "\u{202f}", "\u{3000}"],
]

const unseen: List<Text> = [
  "",
  "\u{ad}",
  "\u{200b}",
  "\u{200c}",
  "\u{2060}",
  "\u{3164}",
  "\u{feff}",
]

type Glyph = Int where 0 <= it < 8
type Look = List<Glyph> where it.size <= 4

// One of the ways to type a name with this look. It's in brackets, so no space is at an end.
fn typed(look: Look, edit rng: random.Rng) -> Text {
  var name = "["
  for glyph in look {
    name.add(glyphs[glyph][rng.below(glyphs[glyph].size)])
    name.add(unseen[rng.below(unseen.size)])
  }

  "{name}]{unseen[rng.below(unseen.size)]}"
}

test "two names are refused just when they look the same" (look: Look, other: Look, seed: u32) {
  kind = each("antennas", "transmitters", "receivers")
  var rng = random.new(seed)
  first = typed(look, edit rng)
  again = typed(look, edit rng)
  expect refusal_of_names(kind, first, again) == "two {kind} are named \"{max(first, again)}\""
  if other != look {
    expect refusal_of_names(kind, first, typed(other, edit rng)) == "accepted"
  }
}
