// Follows each step through an order's options, to tell which standard step a served one is, and
// who changed it. Its words can't say, since a dish may have several steps with the same ones.
import ./alignment { align, align_mentions }
import ./history { History, Stage }
import ./value { Mention, texts_of }

// `standard` is its position in the standard dish, if that has it. `options` added it, moved it or
// left it out.
pub data Step { words: Text, standard: Size?, options: List<Size> = [] }

pub data StepHistory { served: List<Step>, left_out: List<Step> }

pub fn follow(history: History) -> StepHistory {
  standard = history.standard().instructions
  var steps = StepHistory {
    served: List.filled_by(standard.size, at => Step { words: standard[at].text, standard: at }),
    left_out: [],
  }

  var before: [Mention] = standard
  for stage in history.option_stages() {
    steps.put_on(stage, before)
    before = stage.plate.instructions
  }

  steps
}

fn StepHistory.put_on(edit self, stage: Stage, before: [Mention]) {
  after = stage.plate.instructions
  (old_words, new_words) = (texts_of(before), texts_of(after))
  if old_words == new_words { return }
  kept = align_mentions(before, after).kept(old_words)

  // A step that one stage takes out and puts in has moved. If it took out several like it, that's
  // the one that was called for in the same place, or else a standard one, or else any.
  var sources = copy kept
  pair_up(
    edit sources,
    before.map(step => step.as_called_for()),
    after.map(step => step.as_called_for()),
  )
  pair_up(
    edit sources,
    @served.map(step => (Text(step.words), step.standard is not none)),
    new_words.map(words => (Text(words), true)),
  )
  pair_up(edit sources, old_words, new_words)

  for at in unpaired(sources, before.size) { @left_out.push(@served[at].changed_by(stage)) }
  @served = List.filled_by(after.size, at => match sources[at] {
    some(from) if kept[at] is not none => copy @served[from]
    some(from) => @served[from].changed_by(stage)
    none => Step { words: new_words[at], standard: none, options: stage.layers }
  })
}

fn Step.changed_by(self, stage: Stage) -> Step { Step { ..self, options: @options + stage.layers } }

// Returns which standard step each served one is, and whether the ticket leaves that in its place.
pub fn StepHistory.sources(self, standard: [Text]) -> (List<Size?>, List<Bool>) {
  served = @served.map(step => Text(step.words))
  untouched = @served.map(step => if step.options.is_empty() { step.standard } else { none })

  // Moving a and b past c is shorter told as moving c. That's only done if c's words say which step
  // it is, or if it comes to the standard steps.
  repeated = repeats(standard).union(repeats(served))
  anchors = untouched.map(from => match from {
    some(at) if repeated.has(standard[at]) and served != standard => from
    else => none
  })

  as_made = kept_around(untouched, standard, served)
  retold = kept_around(anchors, standard, served)
  is_shorter = retold.count(from => from is none) < as_made.count(from => from is none)
  var sources = if is_shorter { retold } else { as_made }
  stays = sources.map(from => from is not none)

  positions: List<Size?> = List.filled_by(standard.size, at => at)
  pair_up(edit sources, positions, @served.map(step => step.standard))
  pair_up(edit sources, standard, served)
  (sources, stays)
}

// Returns the words that come more than once.
pub fn repeats(steps: [Text]) -> Set<Text> {
  var seen = Set<Text>(), repeated = Set<Text>()
  for words in steps {
    if not seen.add(words) { repeated.add(words) }
  }

  repeated
}

// Keeps the anchors, and between them the steps whose words match.
fn kept_around(anchors: [Size?], standard: [Text], served: [Text]) -> List<Size?> {
  var kept = List<Size?>(), start: Size = 0
  for position in 0..=served.size {
    end = if position == served.size { standard.size } else { anchors[position] else continue }
    gap = standard[start..end]
    for from in align(gap, served[kept.size..position]).kept(gap) {
      kept.push(from.map(at => start + at))
    }

    if position < served.size { kept.push(end) }
    start = end + 1
  }

  kept
}

// Gives each new step that has no source the first spare old one that has the same key.
fn pair_up<K: Key + Copy>(edit sources: List<Size?>, old_keys: [K], new_keys: [K]) {
  var spare = Map<K, List<Size>>()
  for _, at in reverse unpaired(sources, old_keys.size) {
    spare.get_or_insert(copy old_keys[at], []).push(at)
  }

  for at, key in new_keys {
    if sources[at] is none and edit spare.get(key) is some(alike) { sources[at] = alike.pop() }
  }
}

// Returns the positions of the old steps that are no new one's source.
fn unpaired(sources: [Size?], old_size: Size) -> List<Size> {
  paired = Set.of(sources.filter_map(from => from))
  positions: List<Size> = List.filled_by(old_size, at => at)
  positions.filter(at => not paired.has(at))
}
