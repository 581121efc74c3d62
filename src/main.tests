// These tests run the real main on a simulated machine.
import server/scenarios { CommandResult, run_command }

const header = "mass,x,y,z,vx,vy,vz\n"
const pair = "{header}0.5,-0.5,0,0,0,-0.5,0\n0.5,0.5,0,0,0,0.5,0\n"

fn with_input(input: Str, scene: fn()) {
  scenarios.run(main, autostart: false, files: [("in.csv", input)], scene)
}

fn refusal(message: Str) -> CommandResult {
  CommandResult { exit_code: 2, stderr: "cluster: {message}\n" }
}

test "the stars are read" with scenarios {
  with_input(pair, () => {
    expect run_command("-i in.csv") == CommandResult { stdout: "2 stars\n" }
  })
}

test "bad input is refused" with scenarios {
  with_input("{header}-1,0,0,0,0,0,0\n", () => {
    expect run_command("-i x.csv") == refusal("\"x.csv\": no such file or folder")
    expect run_command("-i in.csv")
      == refusal("in.csv: mass: has to be finite and above 0, on line 2")
  })
}
