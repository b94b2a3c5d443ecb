// Runs the real main on a simulated machine. The tests here are of the command line and lost
// output. Those in command/ use the same helpers to test what it says of a file.
import server/scenarios { CommandResult, run_command, start_command }
import ./command/tacos { taco_truck }

pub fn with_file(contents: Str, scene: fn()) {
  scenarios.run(main, autostart: false, files: [("truck.txt", contents)], scene)
}

pub fn expect_output(contents: Str, exit_code: u8, lines: Str) {
  with_file(contents, () => {
    expect run_command("truck.txt") == CommandResult { exit_code, stdout: "{lines}\n" }
  })
}

test "a file that's missing, or isn't named, exits with 2" with scenarios {
  with_file("Generator: continuous 5000, surge 6500\n", () => {
    expect run_command("other.txt")
      == CommandResult { exit_code: 2, stderr: "loadcheck: other.txt: no such file or folder\n" }
    expect run_command("").exit_code == 2
  })
}

test "the help shows each field" with scenarios {
  with_file("", () => {
    CommandResult { exit_code, stdout: help, stderr } = run_command("--help")
    expect exit_code == 0 and stderr == ""
    expect help.starts_with("usage: loadcheck FILE\n") and help.ends_with("\n  -h, --help\n")
    expect help.contains("compressor, restarted by hand")
    expect help.contains("compressor, must stay on")
  })
}

test "lost output exits with 3" with scenarios {
  with_file(taco_truck(), () => {
    process = start_command("truck.txt")
    process.close_output()
    expect process.wait_for_exit(1m) == 3
  })
}

test "lost help exits with 3" with scenarios {
  arguments = each("--help", "-h", "truck.txt --help")
  with_file("", () => {
    process = start_command(arguments)
    process.close_output()
    expect process.wait_for_exit(1m) == 3
  })
}
