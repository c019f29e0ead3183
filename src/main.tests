// These tests run the real main on a simulated machine.
import server/scenarios { CommandResult, run_command, write_file }

with scenarios

fn with_tool(scene: fn()) {
  files: [(Str, [u8])] = [
    ("cart", "tag,party,destination\n1,ANN,SIN\n"),
    ("timetable", "airline,flight,from,departs,to,arrives\n"),
  ]
  scenarios.run(main, autostart: false, files: files, scene)
}

test "it reads the cart and the timetable" {
  with_tool(() => {
    expect run_command("cart timetable") == CommandResult { stdout: "1 bag, 0 flights\n" }
  })
}

test "a mistake in a file is reported with its line" {
  with_tool(() => {
    write_file("cart", "tag,party,destination\n1,ANN,Singapore\n")
    expect run_command("cart timetable") == CommandResult {
      exit_code: 2,
      stderr: "reroute: can't read the cart: \"destination: must be a code such as AMS, on line 2\"\n",
    }
  })
}
