// Tests that README.md's examples run as they're shown.
import server/scenarios { run_command, write_file }
import ./main { with_tool }

const readme: [u8] = embed "../README.md"
const burger: [u8] = embed "../examples/burger.menu"
const cafe: [u8] = embed "../examples/cafe.menu"

test "README.md shows the whole of its first menu" {
  expect readme.contains(concat(["```\n", burger, "```\n"]))
}

test "README.md shows just what its commands print" with scenarios {
  with_tool(() => {
    write_file("examples/burger.menu", burger)
    write_file("examples/cafe.menu", cafe)
    for arguments in [
      "examples/burger.menu burger cheesy meatless double",
      "examples/cafe.menu --check",
    ] {
      expect readme.contains("$ tmp/mixins {arguments}\n{run_command(arguments).stdout}```\n")
    }
  })
}
