// What's printed for a check of a whole menu.
import ./check { Findings }
import ./menu { Menu }
import ./mistake { Mistake }
import ./report
import ./stacking { Selection }

// `complaint` gives the line that the program prints for a mistake.
pub fn text(menu: Menu, findings: Findings, complaint: fn(Mistake) -> Text) -> Text {
  refusals = findings.refusals.map(refusal => {
    complaint(report.refusal(title(menu, refusal.order), refusal.mistake))
  })

  section("Refused", refusals) + "Orders checked: {findings.order_count}\n"
}

fn section(heading: Str, lines: [Text]) -> Text {
  body = if lines.is_empty() { "(none)" } else { lines.join("\n  ") }
  "{heading}\n  {body}\n\n"
}

fn title(menu: Menu, order: Selection) -> Text {
  report.title(menu.layers[order.dish].name, menu.names(order.options))
}
