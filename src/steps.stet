// The changes that turn the standard dish's steps into an order's.

// There's a fate for each standard step. Those that are placed go in the sequence of their numbers.
pub data Changes { fates: List<Fate>, placed: List<Placed> }
pub type Fate = kept | skipped | moved

// A step to put in. It's one more, unless `moved_from` says which standard step it is.
pub data Placed { words: Text, position: Size, moved_from: Size? }

// `sources` says which standard step each wanted one is, and `stays` whether that's left in its
// place. Any answers make the right steps.
pub fn between(standard: [Text], wanted: [Text], sources: [Size?], stays: [Bool]) -> Changes {
  require sources.size == wanted.size and stays.size == wanted.size

  var fates = List.filled(standard.size, Fate.skipped), placed = List<Placed>(), next: Size = 0
  for position, words in wanted {
    match sources[position] {
      some(from) if fates[from] == :skipped and standard[from] == words => if stays[position]
          and from >= next {
        fates[from] = :kept
        next = from + 1
      } else {
        fates[from] = :moved
        placed.push(Placed { words, position, moved_from: from })
      }
      else => placed.push(Placed { words, position, moved_from: none })
    }
  }

  Changes { fates, placed }
}

pub fn wording_of_skip(standard: [Text], at: Size) -> Text {
  "SKIP{which(standard, at)}: {standard[at]}"
}

pub fn Placed.wording(self, standard: [Text]) -> Text {
  line = "STEP {@position + 1}: {@words}"
  if @moved_from is some(at) { "MOVE{which(standard, at)} TO {line}" } else { line }
}

fn which(standard: [Text], at: Size) -> Text {
  if standard.count(words => words == standard[at]) == 1 { return "" }
  " #{standard[..=at].count(words => words == standard[at])}"
}
