// These tests run the real main on a simulated machine.
import server/scenarios { CommandResult, run_command, start_command }

const wire_format: [u8] = embed "../examples/wire-format.txt"
const wire_format_report: [u8] = embed "../examples/wire-format.out"

fn with_tool(scene: fn()) {
  scenarios.run(main, autostart: false, () => {
    scenarios.write_file("in", wire_format)
    scene()
  })
}

test "reports on a file, or on standard input" with scenarios {
  with_tool(() => {
    expected = CommandResult { stdout: wire_format_report.utf8_lossy() }
    expect run_command("in") == expected
    expect run_command("", input: wire_format) == expected
    expect run_command("-", input: wire_format) == expected
  })
}

test "replays an agenda vote by vote" with scenarios {
  with_tool(() => {
    expect run_command("in --replay json,protobuf,cbor,xml") == CommandResult {
      stdout: """
        To displace the survivor: more than 1/2 of the votes cast

        JSON opens.
        Protobuf displaces JSON, 6 to 2.
        CBOR displaces Protobuf, 5 to 3.
        XML fails to displace CBOR, 3 to 4.
        CBOR wins.

        """,
    }
  })
}

fn expect_replay_refused(agenda: Str, reason: Str) {
  expect run_command("in --replay {agenda}")
    == CommandResult { exit_code: 1, stderr: "agenda: --replay: {reason}\n" }
}

test "only a whole, permitted agenda is replayed" with scenarios {
  with_tool(() => {
    expect_replay_refused(
      "CBOR,XML,JSON,Protobuf",
      "this agenda isn't permitted: JSON must come before CBOR",
    )
    expect_replay_refused(
      "JSON,CBOR,XML",
      "every proposal has to be listed, and this leaves out Protobuf",
    )
    expect_replay_refused("JSON,CBOR,XML,XML", "'XML' is listed twice")
    expect_replay_refused("JSON,YAML", "'YAML' isn't one of the proposals")
  })
}

test "a mistake in the file exits with 1, and prints no report" with scenarios {
  with_tool(() => {
    expect run_command("", input: "proposals: A, B\nmember Ann: A > C")
      == CommandResult { exit_code: 1, stderr: "agenda: line 2: 'C' isn't one of the proposals\n" }
    expect run_command("", input: "")
      == CommandResult { exit_code: 1, stderr: "agenda: there's no 'proposals:' line\n" }
  })
}

test "a missing file or a wrong option exits with 2" with scenarios {
  with_tool(() => {
    expect run_command("x")
      == CommandResult { exit_code: 2, stderr: "agenda: \"x\": no such file or folder\n" }
    expect run_command("--nonsense").exit_code == 2
    expect run_command("--help").stdout.contains("proposals: A, B, C")
  })
}

test "a reader that goes away ends the tool with 141" with scenarios {
  with_tool(() => {
    process = start_command("in")
    process.close_output()
    expect process.wait_for_exit(1m) == 141
  })
}
