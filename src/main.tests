// These tests run the real main on a simulated machine.
import server/scenarios { CommandResult, run_command, start_command, write_file }

const rules = """
  districts R1
  grandfathering "§9"
  building height: number
  district R1 from 1960-01-01
    rule "§1" sets tall: height <= 35
  """

fn proposal(height: Str) -> Text {
  "parcel \"7\" as of 2027-01-06 no existing building\nproposed.height = {height}\n"
}

fn with_tool(scene: fn()) {
  scenarios.run(main, autostart: false, files: [("town", rules), ("low", proposal("30"))], scene)
}

test "each verdict has its exit code" with scenarios {
  with_tool(() => {
    expect run_command("town low") == CommandResult {
      stdout: "Parcel 7, as of 2027-01-06: compliant\n\ntall: compliant\n"
        + "  meets §1 (district R1: height <= 35)\n",
    }

    command = each("town -", "town - --json")
    expect run_command(command, input: proposal("35")).exit_code == 0
    expect run_command(command, input: proposal("36")).exit_code == 1
    expect run_command(command, input: proposal("unknown")).exit_code == 3
  })
}

test "the report can be JSON" with scenarios {
  with_tool(() => {
    report = json.parse(run_command("town - --json", input: proposal("unknown")).stdout)
    expect report.at("missing_facts").item(0).text() == "proposed.height"
    ruling = report.at("findings").item(0).at("rulings").item(1)
    expect ruling.at("provision").at("citation").text() == "§1"
    expect ruling.at("basis").text() == "violated"
  })
}

fn refused(message: Str) -> CommandResult {
  CommandResult { exit_code: 2, stderr: "zoning: {message}\n" }
}

test "bad input is located, and gets no verdict" with scenarios {
  with_tool(() => {
    write_file("binary", [u8(255)])
    expect run_command("town x") == refused(`"x": no such file or folder`)
    expect run_command("binary low") == refused("binary: this isn't UTF-8 text")
    expect run_command("low town") == refused("low:1:1: expected `districts`")
    expect run_command("town -", input: proposal("9 to 8"))
      == refused("standard input:2:19: a range has to start at its low end")
  })
}

test "a wrong command line isn't taken for a verdict" with scenarios {
  with_tool(() => {
    ran = run_command(each("town", "town low --jsn", "town low low"))
    expect ran.exit_code == 2 and ran.stdout == ""
  })
}

test "output that's lost isn't taken for a verdict" with scenarios {
  with_tool(() => {
    process = start_command("town low")
    process.close_output()
    expect process.wait_for_exit(1m) == 4
  })
}
