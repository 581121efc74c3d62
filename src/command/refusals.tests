// Options and input that are refused, with exit 2. Those of the remnant are in remnant.tests.
import server/scenarios { run_command }
import ../helpers { header, real_header }
import ../main { lone_star, refusal, with_input }

test "bad input is refused before anything is written" with scenarios {
  with_input("{header}-1,0,0,0,0,0,0\n", () => {
    expect refusal("-i x.csv") == "\"x.csv\": no such file or folder"
    expect refusal("-i in.csv") == "in.csv: mass: has to be finite and above 0, on line 2"
  })
}

test "a file with no stars is refused" with scenarios {
  with_input(header, () => {
    expect refusal("-i in.csv") == "in.csv: there are no stars in it"
  })
}

test "stars in one place are refused, without softening" with scenarios {
  with_input("{header}1,0,0,0,0,0,0\n1,0,0,0,0,0,0\n", () => {
    expect refusal("-i in.csv --softening 0")
      == "at the start, star 1 is on top of another, or its numbers are too large to work with"
  })
}

test "a speed whose square overflows is refused" with scenarios {
  with_input("{header}1,0,0,0,1e200,0,0\n", () => {
    expect refusal("-i in.csv") == "the stars' energy is too large to work with"
  })
}

test "bad options are refused" with scenarios {
  (options, message) = each(
    ("", "give either --stars or --input"),
    ("-n 4 -i in.csv", "give either --stars or --input"),
    ("-n 1", "has to be at least 2"),
    ("-n 4 --snapshots -1", "can't be negative"),
    ("-n 4 --interval 0", "above 0"),
    ("-n 4 --accuracy -1", "at least 1e-6"),
    ("-n 4 --tidal-radius 0", "above 0"),
    ("-n 4 --escape-radius 0", "above 0"),
    ("-n 4 --softening -1", "at least 0"),
  )
  with_input(lone_star, () => { expect refusal(options).contains(message) })
}

test "an accuracy below 1e-6 is refused" with scenarios {
  stars_option = each("-i in.csv --snapshots 0", "-n 64")
  accuracy = each("9.99e-7", "1e-8", "1e-300", "0")
  with_input(lone_star, () => {
    expect refusal("{stars_option} --accuracy {accuracy}")
      == "--accuracy: has to be finite and at least 1e-6 (see --help)"
  })
}

test "more than 1,000,000 stars are refused" with scenarios {
  (count, rule) = each(
    ("1000001", "can't be more than"),
    ("10000000000", "can't be more than"),
    ("99999999999999999999", "has to be from 2 to"),
  )
  with_input(lone_star, () => {
    expect refusal("-n {count}") == "--stars: {rule} 1,000,000 (see --help)"

    // A million is allowed, so all that's wrong here is the second source.
    expect refusal("-n 1000000 -i in.csv").contains("give either")
  })
}

const not_positive: List<Text> = ["0", "-1", "nan", "inf", "1e999", "1e-999", "far"]

test "an orbit's radius and speed have to be finite and above 0" with scenarios {
  value = each(not_positive)
  with_input("", () => {
    expect refusal("--real-units -n 4 --orbit-radius {value}").contains("--orbit-radius")
    expect refusal("--real-units -n 4 --orbit-radius 8 --orbit-speed {value}")
      .contains("--orbit-speed")
  })
}

test "an orbit needs real units and a radius, and no other tide" with scenarios {
  with_input("", () => {
    expect refusal("-n 4 --orbit-radius 8").contains("--orbit-radius needs --real-units")
    expect refusal("--real-units -n 4 --orbit-speed 220")
      .contains("--orbit-speed needs --orbit-radius")
    expect refusal("--real-units -n 100 --masses 0.08:10 --orbit-radius 8 --tidal-radius 5")
      .contains("--orbit-radius can't go with --tidal-radius")
  })
}

test "--masses has to be LOW:HIGH, and can't go with an input" with scenarios {
  limits = each("1", "2:1", "0.001:1", "1:151", "-1:1", "1:2:3", "nan:1")
  with_input(lone_star, () => {
    expect refusal("-n 4 --masses {limits}")
      .contains("--masses has to be LOW:HIGH, with 0.01 <= LOW")
    expect refusal("-i in.csv --masses 1:2").contains("--masses can't go with --input")
  })
}

test "a virial radius has to be finite and above 0, and can't go with an input" with scenarios {
  with_input(lone_star, () => {
    expect refusal("-n 4 --virial-radius {each(not_positive)}").contains("--virial-radius")
    expect refusal("-i in.csv --virial-radius 1").contains("--virial-radius can't go with --input")
  })
}

test "an interval that would round to nothing is refused" with scenarios {
  with_input("", () => {
    expect refusal("--real-units -n 2 --interval 5e-324")
      == "--interval is so short that it would round to nothing"
  })
}

test "a size at which the stars would overflow, or round to nothing, is refused" with scenarios {
  radius = each("5e-324", "1e-200", "1e-155", "1e-100", "1e154", "1e200", "1.7e308")
  options = each("", "--real-units --masses 0.01:150", "--softening 0 --snapshots 0")
  with_input("", () => {
    expect refusal("-n 10 --virial-radius {radius} {options}").contains("--virial-radius")
    expect refusal("-n 10 --virial-radius 1e-200 --interval 1e-110").contains("--virial-radius")
  })
}

test "a tide that would overflow, or round to nothing, is refused in real units" with scenarios {
  (tiny, vast) = each(("5e-324", "1.7e308"), ("1e-300", "1e300"), ("1e-170", "1e170"))
  source = each("-n 10", "-i in.csv")
  with_input("{real_header}1,0,0,0,0,0,0\n", () => {
    for value in [tiny, vast] {
      expect refusal("--real-units {source} --orbit-radius {value}").contains("--orbit-radius")
      expect refusal("--real-units {source} --orbit-radius 8 --orbit-speed {value}")
        .contains("--orbit-speed")
      expect refusal("--real-units {source} --tidal-radius {value}").contains("--tidal-radius")
    }
  })
}

test "stars that can't start in real units get the names of the likely options" with scenarios {
  with_input("{real_header}1,0,0,0,1e308,0,0\n", () => {
    expect refusal("--real-units -i in.csv").contains("too large to work with (check --input)")
    expect refusal("--real-units -n 4 --tidal-radius 1e-80").contains("(check --tidal-radius)")
    expect refusal("--real-units -n 4 --orbit-radius 8 --orbit-speed 1e140")
      .contains("(check --orbit-radius and --orbit-speed)")
  })
}

test "values that are only unlikely aren't refused" with scenarios {
  options = each(
    "--virial-radius 1e100",
    "--virial-radius 1e-40 --softening 0 --interval 1e-61",
    "--real-units --orbit-radius 1e100",
    "--real-units --orbit-radius 1e300 --orbit-speed 1e300",
    "--tidal-radius 1e300",
  )
  with_input("", () => {
    result = run_command("-n 10 -o run --snapshots 1 {options}")
    expect result.exit_code == 0 and result.stderr == ""
  })
}
