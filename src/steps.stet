// The changes that turn the standard dish's steps into an order's.

// There's a fate for each standard step. Those that are placed go in the sequence of their numbers.
pub data StepChanges { fates: List<Fate>, placed: List<Placed> }
pub type Fate = kept | skipped | moved

// A step to put in. It's one more, unless `moved_from` says which standard step it is.
pub data Placed { words: Text, position: Size, moved_from: Size? }

// `sources` says which standard step each wanted one is, and `stays` whether that's left in its
// place. Any answers make the right steps.
pub fn between(standard: [Text], wanted: [Text], sources: [Size?], stays: [Bool]) -> StepChanges {
  require sources.size == wanted.size and stays.size == wanted.size

  claim leads(result, from: standard, to: wanted)

  var fates = List.filled(standard.size, Fate.skipped), placed = List<Placed>(), next: Size = 0
  for position, words in wanted {
    invariant fates.size == standard.size and next <= standard.size
    invariant every at in next..standard.size { fates[at] != :kept }
    invariant moves_agree(fates, placed, standard) and are_in_sequence(placed)
    invariant every step in placed { step.position < position }
    invariant fit(left(fates, standard, next).size, placed)
    invariant put_in(left(fates, standard, next), placed) == wanted[..position]

    proof one_more_at_end(left(fates, standard, next), placed, words)
    if sources[position] is some(from) and fates[from] == :skipped and standard[from] == words {
      if stays[position] and from >= next {
        fates[from] = :kept
        next = from + 1
      } else {
        fates[from] = :moved
        placed.push(Placed { words, position, moved_from: from })
      }
    } else {
      placed.push(Placed { words, position, moved_from: none })
    }
  }

  StepChanges { fates, placed }
}

// A cook who strikes out each skipped or moved step, and then puts in the others at their numbers,
// lowest first, gets from one list to the other.
pub spec fn leads(changes: StepChanges, from: [Text], to: [Text]) -> Bool {
  changes.fates.size == from.size
    and moves_agree(changes.fates, changes.placed, from)
    and are_in_sequence(changes.placed)
    and put_in(left(changes.fates, from, from.size), changes.placed) == to
}

// A standard step is moved just if it's put in again, with its own words.
spec fn moves_agree(fates: [Fate], placed: [Placed], standard: [Text]) -> Bool {
  fates.size == standard.size
    and (every at, fate in fates {
      placed.count(step => step.moved_from == at) == if fate == :moved { 1 } else { 0 }
    })
    and every step in placed {
      if step.moved_from is some(at) { at < standard.size and standard[at] == step.words }
    }
}

spec fn are_in_sequence(placed: [Placed]) -> Bool {
  every i in 1..placed.size { placed[i - 1].position < placed[i].position }
}

// What isn't struck out of the first `count` standard steps.
spec fn left(fates: [Fate], standard: [Text], count: Int) -> [Text] {
  if not 0 < count <= min(fates.size, standard.size) { return [] }
  left(fates, standard, count - 1)
    + if fates[count - 1] == :kept { [standard[count - 1]] } else { [] }
}

// A number that's past the end puts nothing in.
spec fn put_in(steps: [Text], placed: [Placed]) -> [Text] {
  last = placed.last() else return steps
  before = put_in(steps, placed[..placed.size - 1])
  if last.position > before.size { return before }
  before[..last.position] + [last.words] + before[last.position..]
}

// Each number is at most one past the end, when its turn comes, of a list that began this long.
spec fn fit(count: Int, placed: [Placed]) -> Bool {
  every i, step in placed { step.position <= count + i }
}

proof fn one_more_at_end(steps: [Text], placed: [Placed], words: Text) {
  require fit(steps.size, placed)

  claim put_in(steps, placed).size == steps.size + placed.size
  claim put_in(steps + [words], placed) == put_in(steps, placed) + [words]

  if not placed.is_empty() { one_more_at_end(steps, placed[..placed.size - 1], words) }
}

// Returns the positions of the standard steps that are skipped.
pub fn StepChanges.skipped(self) -> List<Size> {
  claim every i in 1..result.size { result[i - 1] < result[i] }
  claim every at in result { at < @fates.size }
  claim every at, fate in @fates { result.has(at) == (fate == :skipped) }

  var positions = List<Size>()
  for at, fate in @fates {
    if fate == :skipped { positions.push(at) }
  }

  positions
}

pub fn wording_of_skip(standard: [Text], at: Size) -> Text {
  "SKIP{which(standard, at)}: {standard[at]}"
}

pub fn Placed.wording(self, standard: [Text]) -> Text {
  line = "STEP {@position + 1}: {@words}"
  if @moved_from is some(at) { "MOVE{which(standard, at)} TO {line}" } else { line }
}

fn which(standard: [Text], at: Size) -> Text {
  if standard.count(words => words == standard[at]) == 1 { return "" }
  " #{standard[..=at].count(words => words == standard[at])}"
}
