// Shorthand for the tests.
import ./horses { Coat, Horse, Look }
import ./scoring { best_grouping }

// Reads a look such as "bay 2".
pub fn look(text: Str) -> Look {
  (coat, some(dapples)) = text.cut(' ') else panic("a look has two words")
  Look {
    coat: Coat.from_name(coat) else panic("no such coat"),
    dapples: dapples.to_int() else panic("dapples are a number"),
  }
}

// Reads looks such as "bay 2, gray 0".
pub fn looks(text: Str) -> List<Look> {
  if text.is_empty() { [] } else { text.split(',').map(part => look(part.trim())) }
}

// Makes a horse for each look. Their names are the prefix and then 0, 1, 2 and so on.
pub fn named(text: Str, prefix: Str = "Horse") -> List<Horse> {
  all = looks(text)
  List.filled_by(all.size, at => Horse { name: "{prefix}{at}", look: all[at] })
}

pub fn best_points(stable: [Horse]) -> Int { best_grouping(stable.map(horse => horse.look)).points }
