// What's printed for a check of a whole menu.
import ./check { Clash, Findings, Pair }
import ./menu { Menu }
import ./mistake { Mistake }
import ./report
import ./sliding { Serving, Trial }
import ./stacking { Selection }
import ./value { show_money, spoken }

// `complaint` gives the line that the program prints for a mistake.
pub fn text(menu: Menu, findings: Findings, complaint: fn(Mistake) -> Text) -> Text {
  refusals = findings.refusals.map(refusal => {
    complaint(report.refusal(title(menu, refusal.order), refusal.mistake))
  })

  unranked = sorted(findings.unranked).flat_map(clash => [
    heading(menu, clash),
    side(menu, clash.passing.before, clash.passing.after),
    side(menu, clash.passing.after, clash.passing.before),
  ])
  sequence_only = sorted(findings.sequence_only).map(clash => heading(menu, clash))
  section("Refused", refusals)
    + section("Unranked", unranked)
    + section("Sequence only", sequence_only)
    + "Orders checked: {findings.order_count}\n"
}

fn section(name: Str, lines: [Text]) -> Text { "{name}\n  {listed(lines, "\n  ")}\n\n" }

fn sorted(clashes: Map<Pair, Clash>) -> List<Clash> {
  clashes.keys().sorted().map(pair => clashes[pair])
}

fn heading(menu: Menu, clash: Clash) -> Text {
  pair = menu.names([clash.passing.lower, clash.passing.upper]).join(", ")
  "{pair} in {title(menu, clash.order)}"
}

// One side of a passing, with just what's different from the other.
fn side(menu: Menu, trial: Trial, other: Trial) -> Text {
  outcome = match (trial.serving, other.serving) {
    (none, _) => "refused"
    (some(_), none) => "served"
    (some(serving), some(other_serving)) => differences(serving, other_serving)
  }

  "  {menu.names(trial.layers).join(" > ")}: {outcome}"
}

fn differences(serving: Serving, other: Serving) -> Text {
  var parts = List<Text>()
  if serving.price != other.price { parts.push(show_money(serving.price)) }
  if serving.ingredients != other.ingredients {
    parts.push(listed(serving.ingredients.map(name => spoken(name)), ", "))
  }

  if serving.steps != other.steps { parts.push(listed(serving.steps, "; ")) }
  parts.join(" | ")
}

fn listed(items: [Text], separator: Str) -> Text {
  if items.is_empty() { "(none)" } else { items.join(separator) }
}

fn title(menu: Menu, order: Selection) -> Text {
  report.title(menu.layers[order.dish].name, menu.names(order.options))
}
