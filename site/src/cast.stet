// What the page calls the frogs and the lines, and the frogs' colors.
import ./rules/arrows { Arrow }
import ./rules/pond { Pond }
import ./rules/water { Line }

// Frogs are named in reading order, each with its own initial.
table Frog | title: Str | hue: Int {
  ada      | "Ada"      | 96
  bo       | "Bo"       | 44
  cy       | "Cy"       | 138
  dot      | "Dot"      | 22
  eli      | "Eli"      | 70
  fay      | "Fay"      | 328
  gus      | "Gus"      | 116
  hal      | "Hal"      | 54
  ivy      | "Ivy"      | 272
  jo       | "Jo"       | 156
  kit      | "Kit"      | 33
  lou      | "Lou"      | 83
  max      | "Max"      | 300
}

pub proof fn there_are_names_enough(pond: Pond) { claim pond.frog_count() <= Frog.all.size }

pub fn name_of(frog: Size) -> Text { Frog.all[frog].title }

pub fn initial_of(frog: Size) -> Text { name_of(frog).first_bytes(1) }

expect Set.of(Frog.all.map(frog => initial_of(Int(frog)))).size == Frog.all.size

// So what's sorted by frog is sorted by name.
expect Frog.all.map(frog => frog.title).is_sorted()

pub fn hue_of(frog: Size) -> Int { Frog.all[frog].hue }

// Such as "Dot before Bo".
pub fn in_words(arrow: Arrow) -> Text { "{name_of(arrow.from)} before {name_of(arrow.to)}" }

// Such as "row 3". People count from 1.
pub fn line_name(line: Line) -> Text { "{line.direction.name} {line.index + 1}" }

// Such as "Ada, Bo and Cy".
pub fn names_of(frogs: [Size], conjunction: Str = "and") -> Text {
  listed(frogs.map(name_of), conjunction)
}

pub fn listed(words: [Text], conjunction: Str) -> Text {
  if words.size < 2 { return words.join("") }
  "{words[..words.size - 1].join(", ")} {conjunction} {words[words.size - 1]}"
}
