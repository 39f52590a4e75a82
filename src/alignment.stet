// Matches up two versions of a list.
import diff
import ./value { Mention, texts_of }

// The new list, cut into what comes before all of the old items, and what each of them became.
// An item that's unchanged became just itself, and one that's gone became nothing.
pub data Alignment { first: List<Text>, became: List<List<Text>> }

// Returns the old position of each new item that's kept.
pub fn Alignment.kept(self, before: [Text]) -> List<Size?> {
  var sources: List<Size?> = List.filled(@first.size, none)
  for old_position, piece in @became {
    for at, text in piece {
      sources.push(if at == 0 and text == before[old_position] { old_position } else { none })
    }
  }

  sources
}

// Returns where each old item's piece begins in the new list, and then that list's size.
pub fn Alignment.starts(self) -> List<Size> {
  var starts: List<Size> = [@first.size]
  for nth, piece in @became { starts.push(starts[nth] + piece.size) }
  starts
}

pub fn align(before: [Text], after: [Text]) -> Alignment {
  claim result.became.size == before.size
  claim result.first + result.became.flat_map(piece => piece) == after

  cut(after, choose_cuts(before, after))
}

// Items that were called for in the same place are matched first.
pub fn align_mentions(before: [Mention], after: [Mention]) -> Alignment {
  claim result.became.size == before.size
  claim result.first + result.became.flat_map(piece => piece) == texts_of(after)

  align_by(
    texts_of(before),
    texts_of(after),
    before.map(item => item.as_called_for()),
    after.map(item => item.as_called_for()),
  )
}

// Items that have the same key are matched first, so that a new one isn't taken for an old one like
// it. Those between them are matched by their text.
pub fn align_by<K: Key + Copy>(
  before: [Text],
  after: [Text],
  old_keys: [K],
  new_keys: [K],
) -> Alignment {
  require old_keys.size == before.size and new_keys.size == after.size

  claim result.became.size == before.size
  claim result.first + result.became.flat_map(piece => piece) == after

  var cuts = List<Size>(), start: Size = 0
  for (old_position, new_position) in kept_pairs(old_keys, new_keys) {
    gap = choose_cuts(before[cuts.size..old_position], after[start..new_position])
    for at in gap { cuts.push(start + at) }
    cuts.push(new_position)
    start = new_position + 1
  }

  for at in choose_cuts(before[cuts.size..], after[start..]) { cuts.push(start + at) }
  cut(after, cuts)
}

// Past this many changes, `diff.items` may overlook an item that has copies.
const max_exact_changes = 500

// Returns the old and the new position of each item that's kept.
fn kept_pairs<K: Key + Copy>(before: [K], after: [K]) -> List<(Size, Size)> {
  changes = diff.items(before, after)
  pairs = changes.filter_map(change => if change is :same(from, to) { (from, to) } else { none })
  if changes.size - pairs.size <= max_exact_changes { return pairs }
  unmoved_pairs(before, after) else pairs
}

// Pairs up every old item that's still there, or returns none if their sequence has changed.
fn unmoved_pairs<K: Key + Copy>(before: [K], after: [K]) -> List<(Size, Size)>? {
  remaining = Set.of(after)
  var pairs = List<(Size, Size)>(), start: Size = 0
  for old_position, item in before {
    if not remaining.has(item) { continue }
    new_position = start + try after[start..].find(item)
    pairs.push((old_position, new_position))
    start = new_position + 1
  }

  pairs
}

// Each cut is where one old item's piece begins.
pub fn cut(after: [Text], cuts: [Size]) -> Alignment {
  claim result.became.size == cuts.size
  claim result.first + result.became.flat_map(piece => piece) == after

  var start: Size = if cuts.is_empty() { after.size } else { cuts[0] }
  first = copy after[..start]
  var became = List<List<Text>>()
  for i in 0..cuts.size {
    invariant first + became.flat_map(piece => piece) == after[..start]

    end: Size = if i + 1 < cuts.size { cuts[i + 1] } else { after.size }
    became.push(copy after[start..end])
    start = end
  }

  Alignment { first, became }
}

pub fn choose_cuts(before: [Text], after: [Text]) -> List<Size> {
  claim result.size == before.size

  var cuts = List<Size>(), start: Size = 0
  for change in diff.items(before, after) {
    :same(old_position, new_position) = change else continue
    cut_gap(edit cuts, old_position - cuts.size, start, new_position)
    cuts.push(new_position)
    start = new_position + 1
  }

  cut_gap(edit cuts, before.size - cuts.size, start, after.size)
  cuts
}

// Shares the new items from `start` to `end` among the old ones that they replace: one each if
// there are as many, and otherwise all to the first.
fn cut_gap(edit cuts: List<Size>, gone: Size, start: Size, end: Size) {
  claim cuts.size == (old cuts).size + gone

  for i in 0..gone {
    cuts.push(if i == 0 or gone == end - start { start + i } else { end })
  }
}
