import cli
import io
import scan
import system
import ./check
import ./check_report
import ./declarations { Order }
import ./menu { Menu }
import ./mistake { Mistake }
import ./reader { Name }
import ./report
import ./stacking

// Prints the assembly list, price and kitchen ticket of each sample order in a menu, or of the one
// order that's given: a dish, and then its options in any sequence. With --check, the names are
// dishes.
data Options {
  menu: cli.File,
  order: List<Text>,
  calls: Bool,     // also print each method that ran, and its answer
  check: Bool,     // try every allowed order of the named dishes, or of all, and list the clashes
  up_to: Digits?,  // the most options in an order that --check tries (default: 3)
}
  where check or up_to is none, "--up-to needs --check",
    not (check and calls), "--calls can't be used with --check"

type Digits = Text
  where not it.is_empty() and it.bytes.all(byte => byte.is_digit()), "has to be a whole number"

Options is cli.Cli { menu as "MENU", order as "NAME", up_to as "--up-to N" }

const default_up_to = 3

const exit_mistake: u8 = 1
const exit_unreadable: u8 = 2
const exit_too_many_sets: u8 = 2
const exit_output_lost: u8 = 3

type MenuFile { name: Str, source: Str, lines: scan.LineIndex }

fn main() -> u8 {
  options = cli.read<Options>("mixins") catch e { return cli.report(e) }
  text = io.read_text(options.menu.path()) catch e {
    return io.report(exit_unreadable, "mixins: {e}")
  }

  source = text.trim_prefix("\u{feff}")
  file = MenuFile { name: options.menu.text(), source, lines: scan.LineIndex.new(source) }
  run(file, options) catch e { io.report(exit_output_lost, "mixins: output was lost: {e}") }
}

fn run(file: MenuFile, options: Options) -> u8 {
  loaded = menu.load(file.source) catch mistake { return file.complain(mistake) }
  names = options.order.map(text => Name { text, at: none })
  if options.check {
    return check_menu(file, loaded, names, options.most_options())
  }

  if not names.is_empty() {
    return serve(file, loaded, [Order { dish: names[0], taps: copy names[1..] }], options.calls)
  }

  if loaded.samples.is_empty() {
    Log.line("mixins: the menu is sound, but has no sample orders")
  }

  serve(file, loaded, loaded.samples, options.calls)
}

// An order that's refused doesn't stop the rest.
fn serve(file: MenuFile, loaded: Menu, orders: [Order], shows_calls: Bool) -> u8 {
  var exit_code: u8 = 0, separator = ""
  for order in orders {
    text = report.for_order(loaded, order, shows_calls) catch mistake {
      title = report.title(order.dish.text, order.taps.map(tap => tap.text))
      at = mistake.at else order.dish.at
      exit_code = file.complain(report.refusal(title, Mistake { ..mistake, at }))
      continue
    }

    io.write_stdout(separator + text)
    separator = "\n" + "-".repeat(60) + "\n\n"
  }

  exit_code
}

fn check_menu(file: MenuFile, loaded: Menu, names: [Name], up_to: Size) -> u8 {
  named = stacking.select_dishes(loaded, names) catch mistake { return file.complain(mistake) }
  dishes = if names.is_empty() { stacking.all_of_kind(loaded, :dish) } else { named }
  findings = check.run(loaded, dishes, up_to) catch check.TooManySets {} {
    message = "there are over {check.max_sets.with_commas()} sets of options to try: "
      + "use a lower --up-to, or name fewer dishes"
    return io.report(exit_too_many_sets, "mixins: {system.unquoted_line(message)}")
  }

  io.write_stdout(check_report.text(loaded, findings, mistake => "{file.complaint(mistake)}"))
  if findings.is_clean() { 0 } else { exit_mistake }
}

// A number that's too large to hold is more than any menu has mixins, so it means all of them.
fn Options.most_options(self) -> Size {
  digits = @up_to else return default_up_to
  if digits.to_int() is some(number) and Size.of(number) is some(size) {
    size
  } else {
    Size.largest()
  }
}

fn MenuFile.complain(self, mistake: Mistake) -> u8 { io.report(exit_mistake, @complaint(mistake)) }

fn MenuFile.complaint(self, mistake: Mistake) -> LogLine {
  place = match mistake.at.map(at => @lines.position(at)) {
    some(position) => "{@name}:{position.line}:{position.column}"
    none => "mixins"
  }

  system.unquoted_line("{place}: {mistake.message}")
}
