// The command's options and exit codes, on the examples. src/scenes has a file of tests for each
// rule.

import server/scenarios { CommandResult, run_command, start_command, write_file }
import ./scenes/command { example_rules, refused, with_examples }

const example_report: Str = embed "../examples/report.txt"
const bottles: Str = embed "../examples/bottles.json"
const readme: Str = embed "../README.md"

const summary = """
  Visit  Earlier  Now           Relied on averaging  Changed by
  V1     within   exceeds       yes                  time-weighted energy
  V2     exceeds  exceeds       no                   -
  V3     exceeds  within        no                   excluding interruptions
  V4     within   exceeds       no                   separating day and night
  V5     exceeds  inconclusive  no                   allowing for background
  V6     within   within        no                   -

  Of 6 earlier findings, 4 changed, and 1 relied on averaging decibels directly.

  """

test "the example visits are compared" with scenarios {
  with_examples(() => {
    expect run_command("--rules rules --summary visits") == CommandResult { stdout: summary }
    expect run_command("--rules rules visits") == CommandResult { stdout: example_report }
  })
}

test "README.md's first example runs as it's shown" with scenarios {
  with_examples(() => {
    write_file("visits", bottles)
    result = run_command("--rules rules visits")
    expect result.exit_code == 0 and readme.contains("```\n{result.stdout}```")
    expect readme.contains(example_rules) and readme.contains(bottles)
  })
}

test "the user's rules decide the findings" with scenarios {
  with_examples(() => {
    write_file("rules", example_rules.replace(`"min_margin": 3`, `"min_margin": 1.9`))
    expect run_command("--rules rules visits").stdout.contains("V5     exceeds  within")
  })
}

test "--top says how many spells are listed" with scenarios {
  with_examples(() => {
    one_each = run_command("--rules rules --top 1 visits").stdout
    expect one_each.contains("23:04:00 BST") and not one_each.contains("23:16:00 BST")
    expect not run_command("--rules rules --top 0 visits").stdout.contains("Spell")
    expect run_command("--rules rules --top -1 visits").exit_code == 2
  })
}

test "a file with no visits has no findings" with scenarios {
  with_examples(() => {
    write_file("visits", "[]")
    expect run_command("--rules rules visits").stdout.contains("Of 0 earlier findings, 0 changed")
  })
}

test "a missing file or option exits with 2" with scenarios {
  with_examples(() => {
    expect run_command("--rules rules gone") == refused(2, "gone: no such file or folder")
    expect run_command("visits").exit_code == 2
  })
}

test "a report that can't be written exits with 3" with scenarios {
  with_examples(() => {
    process = start_command("--rules rules visits")
    process.close_output()
    expect process.wait_for_exit(1m) == 3
  })
}
