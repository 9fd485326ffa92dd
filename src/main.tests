// These tests run the real main on a simulated machine.
import server/scenarios { CommandResult, run_command, start_command, write_file }

const street = """
  water heat_capacity=4
  ground temperature=10
  junctions s0 s1 r0 r1
  plant works supply=s0 return=r0 temperature=90 supply_pressure=600 return_pressure=200
  pipe out from=s0 to=s1 resistance=10 heat_loss=0
  pipe back from=r0 to=r1 resistance=5 heat_loss=0
  building school supply=s1 return=r1 heat=400 return_temperature=40
  """

fn with_tool(scene: fn()) {
  scenarios.run(main, autostart: false, files: [("street", street)], scene)
}

test "reads a file or standard input" with scenarios {
  with_tool(() => {
    expect run_command("street") == CommandResult { stdout: "read 4 junctions\n" }
    expect run_command("-", input: street) == run_command("street")
    expect run_command("--help").stdout.contains("usage")
  })
}

test "a disconnected network exits with 1, and prints only a diagnosis" with scenarios {
  with_tool(() => {
    expect run_command("-", input: street + "\njunctions x") == CommandResult {
      exit_code: 1,
      stderr: """
        heatnet: no solution: the network is disconnected
          no pipes join junction x to a plant that holds its pressures

        """,
    }
  })
}

test "input that can't be read exits with 2" with scenarios {
  with_tool(() => {
    expect run_command("x")
      == CommandResult { exit_code: 2, stderr: "heatnet: \"x\": no such file or folder\n" }
    expect run_command("-", input: street.replace("heat=400", "heat=-1"))
      == CommandResult { exit_code: 2, stderr: "heatnet: line 7: heat can't be negative\n" }

    write_file("binary", [u8(255)])
    expect run_command("binary")
      == CommandResult { exit_code: 2, stderr: "heatnet: the file isn't UTF-8 text\n" }
    expect run_command("").exit_code == 2
  })
}

test "a reader that goes away ends the tool with 141" with scenarios {
  with_tool(() => {
    process = start_command("street")
    process.close_output()
    expect process.wait_for_exit(1m) == 141
  })
}
