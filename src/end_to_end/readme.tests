// README.md's examples do what it shows.
import server/scenarios { run_command }
import ../description
import ../main { with_tool }

const tight: [u8] = embed "../../examples/tight.tile"
const particles: [u8] = embed "../../examples/particles.tile"
const readme_bytes: [u8] = embed "../../README.md"

test "it prints README.md's worked example" with scenarios {
  readme = readme_bytes.utf8() else panic("README.md isn't UTF-8")
  with_tool(() => {
    printed = run_command("", input: tight).stdout
    quoted = printed.lines().map(line => if line.is_empty() { "" } else { "    {line}" })
    expect readme.contains("And the answer is:\n\n{quoted.join("\n")}\n\nA *step*")
  })
}

test "it prints README.md's example of --elements" with scenarios {
  readme = readme_bytes.utf8() else panic("README.md isn't UTF-8")
  with_tool(() => {
    printed = run_command("--elements", input: particles).stdout
    quoted = printed.cut_text("\n\n").0.lines().map(line => "    {line}")
    expect readme.contains("begins:\n\n{quoted.join("\n")}\n\nEvery pointer")
  })
}

test "README.md's signed and unsigned conditions take the lanes that it says" {
  (condition, first_lane) = each(
    ("if lane - 16 < 8", 0),
    ("if lane >= 16 && lane < 24", 16),
    ("if ((lane - 16) & 0xffffffff) < 8", 16),
  )
  expect readme_bytes.contains("`{condition}`")
  given = description.parse("array 32\nfield v 4\nread r: v[lane] {condition}")
  expect given.reads[0].steps[0].lanes
    == List.filled_by(24 - first_lane, at => u16(first_lane + at))
}
