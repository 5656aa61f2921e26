// These tests run the real main on a simulated machine.
import server/scenarios { CommandResult, run_command, start_command, write_file }

const split: [u8] = embed "../scenarios/split.txt"
const split_output: [u8] = embed "../test/split.out"
const months: [u8] = embed "../scenarios/months.txt"
const months_output: [u8] = embed "../test/months.out"

fn with_tool(scene: fn()) {
  scenarios.run(main, autostart: false, files: [("short", "regions east\n")], scene)
}

fn stdout_of_play(input: Str) -> Text {
  result = run_command("play", input: input)
  expect result.exit_code == 0 and result.stderr == ""
  result.stdout
}

test "the sample scenarios" with scenarios {
  with_tool(() => {
    expect run_command("play", input: split) == CommandResult { stdout: split_output.utf8_lossy() }
    expect run_command("play", input: months)
      == CommandResult { stdout: months_output.utf8_lossy() }
  })
}

test "a link to another article, or one that was never made, is no gift" with scenarios {
  with_tool(() => {
    output = stdout_of_play("""
      regions east west
      allowance 1
      share east pass tides
      crash east
      share east lost opera
      read west ann vote via pass
      read west ann opera via lost
      """)
    expect output.contains(
      "ann reads vote via pass (not a valid link): opened for a credit, 0 left"
    )
    expect output.contains("ann reads opera via lost (not a valid link): refused, 0 left")
  })
}

test "a give can't use the name of a shared link" with scenarios {
  with_tool(() => {
    input = "regions east west\ngifts 1\nshare east pass tides\ngive east ann pass vote\n"
    expect run_command("play", input: input) == CommandResult {
      exit_code: 1,
      stderr: "paywall: line 4: there's already a link called pass\n",
    }
  })
}

test "a read can't use a link that only a later line gives" with scenarios {
  with_tool(() => {
    input = """
      regions east west
      read east ann tides
      read east bob tides via pass
      give east ann pass tides
      """
    expect run_command("play", input: input) == CommandResult {
      exit_code: 1,
      stderr: "paywall: line 3: no earlier line shares a link called pass\n",
    }
  })
}

test "a refund has to name its article" with scenarios {
  with_tool(() => {
    expect run_command("play", input: "regions east west\nrefund east ann\n") == CommandResult {
      exit_code: 1,
      stderr: "paywall: line 2: expected: refund REGION READER ARTICLE\n",
    }
  })
}

test "a # just after a number is a mistake, and no comment" with scenarios {
  with_tool(() => {
    expect run_command("play", input: "regions east west\nwait 2#later\n") == CommandResult {
      exit_code: 1,
      stderr: "paywall: line 2: 2#later isn't a number from 0 to 4294967295\n",
    }
  })
}

test "a mistake's line number counts each kind of line end, in a file or on input" with scenarios {
  with_tool(() => {
    mixed = "regions east west\r\nread east ann tides\r\r# a note\nread north ann vote\r"
    write_file("mixed.txt", mixed)
    refusal = CommandResult { exit_code: 1, stderr: "paywall: line 5: north isn't a region\n" }
    expect run_command("play mixed.txt") == refusal
    expect run_command("play", input: mixed) == refusal
  })
}

test "a clock that goes back takes nothing away" with scenarios {
  with_tool(() => {
    output = stdout_of_play("regions east\nread east ann tides\nmonth 2026-12\nread east ann tides")
    expect output.contains("clock says 2026-12, but stays in 2027-01\n")
    expect output.contains("ann reads tides: opened again for free, 2 left in 2027-01\n")
  })
}

test "a random run is the same as playing the scenario that it prints" with scenarios {
  with_tool(() => {
    played = run_command("random --seed 7")
    expect played
      == run_command("play", input: run_command("random --seed 7 --print-scenario").stdout)
    expect played.exit_code == 0 and played != run_command("random --seed 8")
  })
}

test "each exit code" with scenarios {
  with_tool(() => {
    expect run_command("play short").exit_code == 0
    expect run_command("play", input: "regions east\nread west ann tides")
      == CommandResult { exit_code: 1, stderr: "paywall: line 2: west isn't a region\n" }
    expect run_command("play", input: [0xff])
      == CommandResult { exit_code: 1, stderr: "paywall: the scenario isn't UTF-8\n" }
    expect run_command("play x")
      == CommandResult { exit_code: 2, stderr: "paywall: \"x\": no such file or folder\n" }
    expect run_command("dance").exit_code == 2
    expect run_command("random --readers 0").exit_code == 2
  })
}

test "a reader that goes away ends the tool with 141" with scenarios {
  with_tool(() => {
    process = start_command("play short")
    process.close_output()
    expect process.wait_for_exit(1m) == 141
  })
}

test "a damaged scenario is refused or played, and never panics" (position: u16, new_byte: u8?) {
  var input = concat([
    months,
    "share east pass tides\nsplit east | west\nread west ann tides via pass\n",
    "give west ann spare tides\nread east bob tides via spare\n",
  ])
  index = Int(position) % input.size
  if new_byte is some(byte) { input[index] = byte } else { input.truncate(index) }
  parsed = scenario.parse(input.utf8_lossy()) catch _ { return }
  simulation.play(parsed, _ => {})
}
