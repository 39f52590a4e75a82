import cli
import io
import scan
import system
import ./declarations { Order }
import ./menu { Menu }
import ./mistake { Mistake }
import ./reader { Name }
import ./report

// Prints the assembly list, price and kitchen ticket of each sample order in a menu, or of the one
// order that's given: a dish, and then its options in any sequence.
data Options {
  menu: cli.File,
  order: List<Text>,
  calls: Bool,  // also print each method that ran, and its answer
}

Options is cli.Cli { menu as "MENU", order as "NAME" }

const exit_mistake: u8 = 1
const exit_unreadable: u8 = 2
const exit_output_lost: u8 = 3

type MenuFile { name: Str, source: Str, lines: scan.LineIndex }

fn main() -> u8 {
  options = cli.read<Options>("mixins") catch e { return cli.report(e) }
  text = io.read_text(options.menu.path()) catch e {
    return io.report(exit_unreadable, "mixins: {e}")
  }

  source = text.trim_prefix("\u{feff}")
  file = MenuFile { name: options.menu.text(), source, lines: scan.LineIndex.new(source) }
  run(file, options) catch e { io.report(exit_output_lost, "mixins: output was lost: {e}") }
}

fn run(file: MenuFile, options: Options) -> u8 {
  loaded = menu.load(file.source) catch mistake { return file.complain(mistake) }
  if not options.order.is_empty() {
    names = options.order.map(text => Name { text, at: none })
    return serve(file, loaded, [Order { dish: names[0], taps: copy names[1..] }], options.calls)
  }

  if loaded.samples.is_empty() {
    Log.line("mixins: the menu is sound, but has no sample orders")
  }

  serve(file, loaded, loaded.samples, options.calls)
}

// An order that's refused doesn't stop the rest.
fn serve(file: MenuFile, loaded: Menu, orders: [Order], shows_calls: Bool) -> u8 {
  var exit_code: u8 = 0, separator = ""
  for order in orders {
    text = report.for_order(loaded, order, shows_calls) catch mistake {
      title = report.title(order.dish.text, order.taps.map(tap => tap.text))
      at = mistake.at else order.dish.at
      exit_code = file.complain(Mistake { at, message: "can't make {title}: {mistake.message}" })
      continue
    }

    io.write_stdout(separator + text)
    separator = "\n" + "-".repeat(60) + "\n\n"
  }

  exit_code
}

fn MenuFile.complain(self, mistake: Mistake) -> u8 {
  place = match mistake.at.map(at => @lines.position(at)) {
    some(position) => "{@name}:{position.line}:{position.column}"
    none => "mixins"
  }

  io.report(exit_mistake, system.unquoted_line("{place}: {mistake.message}"))
}
