// Matches up two versions of a list.
import diff

// The new list, cut into what comes before all of the old items, and what each of them became.
// An item that's unchanged became just itself, and one that's gone became nothing.
pub data Alignment { first: List<Text>, became: List<List<Text>> }

// `dropped` is a hint. It names items that are known to have been left out, and not replaced.
pub fn align(before: [Text], after: [Text], dropped: Set<Text> = Set()) -> Alignment {
  claim result.became.size == before.size
  claim result.first + result.became.flat_map(piece => piece) == after

  cuts = choose_cuts(before, after, dropped)
  var start: Size = if before.is_empty() { after.size } else { cuts[0] }
  first = copy after[..start]
  var became = List<List<Text>>()
  for i in 0..before.size {
    invariant first + became.flat_map(piece => piece) == after[..start]

    end: Size = if i + 1 < before.size { cuts[i + 1] } else { after.size }
    became.push(copy after[start..end])
    start = end
  }

  Alignment { first, became }
}

// Returns where each old item's piece begins. Any cuts would be correct, so this only decides how
// well a ticket reads.
fn choose_cuts(before: [Text], after: [Text], dropped: Set<Text>) -> List<Size> {
  var cuts = List<Size>(), start: Size = 0
  for change in diff.items(before, after) {
    :same(old_position, new_position) = change else continue
    cut_gap(edit cuts, before[cuts.size..old_position], start, new_position, dropped)
    cuts.push(new_position)
    start = new_position + 1
  }

  cut_gap(edit cuts, before[cuts.size..], start, after.size, dropped)
  cuts
}

// Shares the new items from `start` to `end` among the old ones that they replace: one each if
// there are as many, and otherwise all to the first. A dropped item gets none if others can.
fn cut_gap(edit cuts: List<Size>, gone: [Text], start: Size, end: Size, dropped: Set<Text>) {
  all_dropped = gone.all(item => dropped.has(item))
  is_replaced = gone.map(item => all_dropped or not dropped.has(item))
  is_one_each = is_replaced.count(flag => flag) == end - start
  var cut = start
  for takes_share in is_replaced {
    cuts.push(cut)
    if takes_share {
      cut = if is_one_each { cut + 1 } else { end }
    }
  }
}
