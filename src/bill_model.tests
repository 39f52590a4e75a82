// Checks generated orders whose layers give discounts and charge fees, some of them as standard.
// The model adds up their amounts, and calls none of the program's code.
import ./menu { load }
import ./mistake { Mistake }
import ./report
import ./test_support { order_of }

type Dollars = Int where -9 <= it <= 9
data Layer { dollars: Dollars, is_standard: Bool }
type Layers = List<Layer> where it.size <= 5

// Each layer also adds an ingredient and a step of its own.
fn report_of(base: Int, layers: [Layer]) -> Text {
  var source = "dish base \{ ingredients = []  price = $1 * (0 {signed(base)}) }\n"
  var heading = "dish d extends base", order = "d"
  for n, layer in layers {
    source.add("ingredient f{n}  mixin m{n} \{ price = next + $1 * (0 {signed(layer.dollars)})\n")
    source.add("ingredients = [next, f{n}]  instructions = [next, \"s{n}\"] }\n")
    if layer.is_standard { heading.add(" with m{n}") } else { order.add(" m{n}") }
  }

  report.for_order(load(source + heading + " \{}"), order_of(order), shows_calls: false)
}

fn signed(dollars: Int) -> Text {
  if dollars < 0 { "- {-dollars}" } else { "+ {dollars}" }
}

fn bill_lines(report: Str) -> List<Text> {
  lines = report.lines().map(line => line.words().list().join(" ").trim_prefix("+") + "")
  lines.filter(line => line.contains("$"))
}

fn charge(dollars: Int, label: Str) -> Text {
  "{if dollars < 0 { "-" } else { "" }}${dollars.abs()}.00 {label}"
}

test "each layer has its own line on the bill, and nothing else in a report depends on prices" (
  base: Dollars,
  layers: Layers,
) {
  standard = base + layers.sum(layer => if layer.is_standard { Int(layer.dollars) } else { 0 })
  total = base + layers.sum(layer => Int(layer.dollars))
  if standard < 0 or total < 0 {
    expect report_of(base, layers) fails Mistake { .. }
    return
  }

  var bill = List<Text>()
  if base != 0 { bill.push(charge(base, "[base]")) }
  for is_standard in [true, false] {
    for n, layer in layers {
      if layer.is_standard == is_standard and layer.dollars != 0 {
        bill.push(charge(layer.dollars, "[m{n}]"))
      }
    }
  }

  printed = report_of(base, layers)
  expect bill_lines(printed) == bill + [charge(total, "total")]

  free = report_of(0, layers.map(layer => Layer { ..layer, dollars: 0 }))
  expect printed.lines().filter(line => not line.contains("$"))
    == free.lines().filter(line => not line.contains("$"))
}
