// These tests run the real main on a simulated machine.
import server/scenarios { CommandResult, check_all_or_nothing, read_file, run_command, write_file }
import ./samples { late }

fn with_tool(scene: fn()) { scenarios.run(main, autostart: false, scene) }

const yard =
  "--cable 6 --pane 2x1.5 --to 10 --obstacle 3,6,2.5,van --obstacle 11.6,12,7,wall -o a.svg"

const hop = "--cable 2 --pane 1x1 --to 1"
const yard_report: Str = embed "../test/yard.txt"

// Each file has a job's options on its first line, and then the plan that's printed for it.
const job_plans = embed "../test/plans/"

// These have the options, an attempt's file, a line of dashes and the plan.
const attempt_plans = embed "../test/attempts/"

test "the plan is printed, and the picture is saved" with scenarios {
  with_tool(() => {
    expect run_command(yard) == CommandResult { stdout: yard_report }
    expect read_file("a.svg") is some(picture) and picture.ends_with("</svg>\n")
  })
}

test "each job in test/plans prints its plan" with scenarios {
  (_, file) = each(job_plans)
  (options, some(printed)) = file.utf8_lossy().cut('\n') else panic("a plan follows the options")
  with_tool(() => {
    expect run_command(options) == CommandResult { stdout: printed }
  })
}

test "a printed picture is the same, and the plan then goes to standard error" with scenarios {
  with_tool(() => {
    saved = run_command("{hop} -o a.svg")
    printed = run_command("{hop} -o -")
    expect read_file("a.svg") == printed.stdout and printed.stderr == saved.stdout
  })
}

test "a picture that can't be saved exits with 3" with scenarios {
  with_tool(() => {
    outcome = run_command("{hop} -o missing/a.svg")
    expect outcome.exit_code == 3
      and outcome.stdout == ""
      and outcome.stderr.contains("no such file")
  })
}

test "whatever fails, the file holds the old picture or the new one" with scenarios {
  with_tool(() => {
    write_file("a.svg", "old")
    check_all_or_nothing("{hop} -o a.svg")
  })
}

test "each option reaches the plan" with scenarios {
  with_tool(() => {
    printed = run_command(
      "--cable 4 --pane 0.01x1 --to -8 --speed 0.5 --acceleration 0.25 --hoist-speed 0.1 --tick 100 "
        + "--pulses 2 --cable-error 5 --clearance 1 -o a.svg"
    ).stdout
    rows = printed.lines().map(line => line.words().list().join(" "))
    expect rows.has("lift 0 101 0.00 s 10.10 s 1.001 m")
    expect rows.has("½ push 101 121 10.10 s 2.00 s -0.1250 m/s²")
    expect printed.contains("at up to 0.500 m/s") and printed.contains("2.5% longer")
  })
}

test "a job with no safe plan exits with 1, and says why" with scenarios {
  with_tool(() => {
    expect run_command("{yard} --shortest-cable 4") == CommandResult {
      exit_code: 1,
      stderr: "glassmove: clearing the van at 3 m takes a lift of at least 2.7 m, "
        + "but the cable is 6 m long and --shortest-cable is 4 m\n",
    }

    expect run_command("{yard} --clearance 0.7") == CommandResult {
      exit_code: 1,
      stderr: "glassmove: the pane or its swing would come within 0.7 m of the wall at 11.6 m. "
        + "Leave more room, or lower --clearance\n",
    }

    // No lift is high enough to leave as little sway as this wall needs.
    beside_wall = "--cable 6 --pane 2x1.5 --to 10 --pulses 2 --obstacle 11.202,12,7,wall -o a.svg"
    expect run_command(beside_wall) == CommandResult {
      exit_code: 1,
      stderr: "glassmove: the pane or its swing would come within 0.2 m of the wall at 11.202 m. "
        + "Leave more room, or lower --clearance\n",
    }

    expect read_file("a.svg") is none
  })
}

// Jobs whose lowest lift is refused, for each reason that a higher one can mend.
const raised_jobs: List<(Text, Text)> = [
  (
    "--cable 6 --pane 2x1.5 --to 10 --pulses 2 --obstacle 11.21,12,7,wall",
    "the pane or its swing would come within 0.2 m of the wall at 11.21 m",
  ),
  // Over this wall, the cable would go slack. But that's far above the lift that's made.
  (
    "--cable 6 --pane 2x1.5 --to 8 --speed 2 --acceleration 2 --pulses 2 --tick 500 "
      + "--obstacle 9.4,11,5,wall",
    "the pane or its swing would come within 0.2 m of the wall at 9.4 m",
  ),
  (
    "--cable 6 --pane 2x1.5 --to 10 --pulses 2 --cable-error 30 --clearance 0.01",
    "the leftover sway would knock a corner of the pane as it's lowered",
  ),
  (
    "--cable 6 --pane 4x1 --to 10 --speed 5 --acceleration 8",
    "the pane would swing up to the rail or slacken its cable",
  ),
  (
    "--cable 2 --pane 6x0.5 --to 3 --pulses 2 --tick 938",
    "a swing takes 3.74 s, and pulses can't be timed against it "
      + "unless --tick is at most a quarter of that",
  ),
  (
    "--cable 6 --pane 2x1.5 --to 35.82 --speed 0.01 --hoist-speed 100 --tick 100",
    "the move would take more than an hour to show",
  ),
]

test "whatever was wrong with the lowest lift is told, with no advice" with scenarios {
  set_time_limit(120s)
  (options, reason) = each(raised_jobs)
  with_tool(() => {
    expect run_command("{options} -o a.svg").stdout.contains(
      "add up.\nThe lift is higher than the way needs. With the lowest lift, {reason}.\n\n"
    )
    expect read_file("a.svg") is some(picture) and picture.count("higher than the way needs") == 2
  })
}

test "a lift that only just fits the cable is still said to clear the way" with scenarios {
  with_tool(() => {
    // Raising the lift until it's clear comes to 4.541 m, but all that the hoist has is enough.
    job = "--cable 6 --pane 4x1.5 --to 10 --obstacle 3,6,4,van -o a.svg"
    expect run_command(job).stdout.contains("4.541 m above the floor")
    expect run_command("{job} --shortest-cable 1.46").stdout.contains("add up.\n\n")
    expect read_file("a.svg") is some(picture)
      and picture.count("First a lift of 4.54 m, to clear all that") == 2
  })
}

test "a lift isn't called higher than needed for what only a higher one would do" with scenarios {
  with_tool(() => {
    // Raising the lift until it's clear overshoots, to where this wide pane reaches the rail.
    job = "--cable 1 --pane 6x0.5 --to 5 --shortest-cable 0.1 -o a.svg"
    expect run_command("{job} --lift 0.6").stderr.contains("up to the rail")
    expect run_command(job).stdout.contains("add up.\n\n")
    expect read_file("a.svg") is some(picture)
      and picture.count("First a lift of 0.585 m, to clear all that") == 2
  })
}

const bare_floor = "--cable 6 --pane 2x1.5 --to 10 -o a.svg"

test "a lift that's asked for may leave the shortest cable, and no less" with scenarios {
  with_tool(() => {
    expect run_command("{bare_floor} --shortest-cable 1.8 --lift 4.201") == CommandResult {
      exit_code: 1,
      stderr: "glassmove: a lift of 4.201 m would leave too little of the 6 m cable, "
        + "since --shortest-cable is 1.8 m. Lower --lift\n",
    }

    expect run_command("{bare_floor} --lift 1000").stderr.contains("--shortest-cable")
    expect read_file("a.svg") is none
    expect run_command("{bare_floor} --shortest-cable 1.8 --lift 4.2").stdout
      .contains("hangs on 1.8 m of cable")
  })
}

const too_low: List<(Text, Text, Text)> = [
  (yard, "2", "the van at 3 m"),
  (yard, "2.7", "the van at 3 m"),  // Only a dipping corner is too low.
  (bare_floor, "0.01", "the floor"),
  (bare_floor, "0.2", "the floor"),
  ("{bare_floor} --obstacle 8,12,4,roof", "3", "the roof at 8 m"),  // It's below where it ends.
  ("{bare_floor} --obstacle -2,2,1.2,truck", "0.1", "the truck at -2 m"),
  ("{bare_floor} --obstacle -2,-1.2,4,post", "3", "the post at -2 m"),  // Only the swing is near.
]

test "a lift that's too low is refused, and what's in the way is named" with scenarios {
  (options, lift, obstacle) = each(too_low)
  with_tool(() => {
    expect run_command("{options} --lift {lift}") == CommandResult {
      exit_code: 1,
      stderr: "glassmove: a lift of {lift} m is too low to keep the pane and its swing "
        + "0.2 m above {obstacle}. Raise --lift, or lower --clearance\n",
    }

    expect read_file("a.svg") is none
  })
}

// Each has the place of the wall that's to blame.
const too_near_a_wall: List<(Text, Text)> = [
  // The tick is only too long up over the wall.
  ("--pulses 2 --tick 1000 --obstacle 11.21,12,5,wall", "11.21"),
  ("--pulses 2 --tick 1000 --obstacle 11.1,12,5,wall", "11.1"),
  // No higher lift would help, whatever else this one is too low for.
  ("--obstacle 11.1,12,3,wall --lift 2", "11.1"),
  ("--obstacle 11.1,12,3,wall --lift 3.2", "11.1"),
  ("--obstacle 11.199,12,1,wall --obstacle 3,6,2.5,van --lift 2", "11.199"),
]

test "a job that has no room beside a wall is refused for that wall" with scenarios {
  (options, place) = each(too_near_a_wall)
  with_tool(() => {
    expect run_command("{bare_floor} {options}") == CommandResult {
      exit_code: 1,
      stderr: "glassmove: the pane or its swing would come within 0.2 m of the wall at {place} m. "
        + "Leave more room, or lower --clearance\n",
    }
  })
}

test "a lift that isn't a length exits with 2, and is named" with scenarios {
  wrong = each("0", "0.009", "-4", "1000.001", "4.0001", "high")
  with_tool(() => {
    outcome = run_command("{bare_floor} --lift {wrong}")
    expect outcome.exit_code == 2 and outcome.stderr.contains("--lift")
    expect outcome.stdout == "" and read_file("a.svg") is none
  })
}

test "a wrong option exits with 2, and is named" with scenarios {
  with_tool(() => {
    for wrong in [
      "--speed 0", "--tick 0", "--tick 2.5", "--pulses 1", "--clearance -1", "--obstacle 6,3,1",
    ] {
      outcome = run_command("{yard} {wrong}")
      expect outcome.exit_code == 2
        and outcome.stdout == ""
        and outcome.stderr.contains(wrong.cut(' ').0)
    }
  })
}

test "a mistyped obstacle exits with 2, and is given the rule for names" with scenarios {
  wrong = each("3,6,2,5,van", "3,6,2,5", "3,6,1,van,7,8,3,hut")
  with_tool(() => {
    outcome = run_command("{bare_floor} --obstacle {wrong}")
    expect outcome.exit_code == 2 and outcome.stderr.contains("--obstacle")
    expect outcome.stderr.contains("NAME can't have a comma, or be only digits and points")
    expect outcome.stdout == "" and read_file("a.svg") is none
  })
}

test "each attempt in test/attempts prints its plan, from a file or from standard input"
    with scenarios {
  (_, file) = each(attempt_plans)
  text = file.utf8_lossy()
  (options, some(rest)) = text.cut('\n') else panic("an attempt follows the options")
  (written, some(printed)) = rest.cut_text("---\n") else panic("a plan follows the attempt")
  with_tool(() => {
    write_file("mine.txt", written)
    expect run_command("{options} --attempt mine.txt -o a.svg") == CommandResult { stdout: printed }
    expect run_command("{options} --attempt - -o b.svg", input: written)
      == CommandResult { stdout: printed }
    expect read_file("a.svg") is some(picture) and read_file("b.svg") == picture
  })
}

test "an ordinary pane that goes through a thin post is told so then" with scenarios {
  with_tool(() => {
    printed = run_command(
      "--cable 6 --pane 0.01x1.5 --to 20 --speed 3 --acceleration 3 "
        + "--obstacle 20.35,20.355,0.6,post -o a.svg"
    ).stdout
    hit = "hits the post at 20.35 m after 8.10 s"
    expect printed.contains("The ordinary move {hit}.")
    expect read_file("a.svg") is some(picture) and picture.contains("It {hit}!")
  })
}

const failed_attempts: List<(Text, Int, Text)> = [
  ("# Nothing yet.\n", 2, "no pulses"),
  ("push 1% at 0 for 1\n".repeat(13), 2, "more than 12 pulses"),
  ("\npush 100% at 0 for 0.62\nbrake hard\n", 2, "line 3"),
  (
    "# A tap that's shorter than half a tick.\npush 100% at 0 for 0.62\n"
      + "push 100% at 2 for 0.009\nbrake 100% at 10 for 2\n",
    2,
    "line 3",
  ),
  ("brake 100% at 0 for 1\n", 1, "never moves"),
  ("push 100% at 0 for 0.62\nbrake 100% at 10 for 0.6\n", 1, "still moving"),
  ("push 100% at 0 for 2\nbrake 100% at 1001 for 2\n", 1, "over 1000 m"),
  ("push 1% at 0 for 1\nbrake 1% at 3600 for 1\n", 1, "more than an hour"),
]

test "an attempt that fails says why, prints no plan and saves nothing" with scenarios {
  (written, exit_code, reason) = each(failed_attempts)
  with_tool(() => {
    outcome = run_command("{yard} --attempt -", input: written)
    expect outcome.exit_code == exit_code and outcome.stderr.contains(reason)
    expect outcome.stdout == "" and read_file("a.svg") is none
  })
}

test "an attempt that can't be read exits with 2" with scenarios {
  with_tool(() => {
    outcome = run_command("{yard} --attempt mine.txt")
    expect outcome.exit_code == 2 and outcome.stderr.contains("no such file")
    expect outcome.stdout == "" and read_file("a.svg") is none
  })
}

test "a job that's refused is refused in the same words with an attempt" with scenarios {
  with_tool(() => {
    refused = run_command("{yard} --shortest-cable 4")
    expect refused.exit_code == 1
    expect run_command("{yard} --shortest-cable 4 --attempt -", input: late) == refused
  })
}

test "the picture isn't saved over the attempt, whatever else is wrong" with scenarios {
  out = each("mine.txt", "./mine.txt", "/here/mine.txt")
  (written, options) = each((late, hop), ("brake hard", hop), (late, "{hop} --lift 9"))
  with_tool(() => {
    write_file("mine.txt", written)
    expect run_command("{options} --attempt mine.txt -o {out}") == CommandResult {
      exit_code: 2,
      stderr: "glassmove: --out and --attempt name the same file, "
        + "so the picture would replace the timings\n",
    }

    expect read_file("mine.txt") == written
  })
}

test "a dash isn't the same file as anything" with scenarios {
  options = each("--attempt - -o -", "--attempt ./- -o -", "--attempt - -o ./-")
  with_tool(() => {
    write_file("-", late)
    expect run_command("{hop} {options}", input: late).exit_code == 0
  })
}

const failed_jobs: List<(Text, Int, Text)> = [
  (
    "--obstacle 3,6,2.5,van --lift 2.7 -o a.svg",
    1,
    "too low to keep the pane and its swing 0.2 m above the van at 3 m",
  ),
  (
    "--obstacle 4,5,9,tower -o a.svg",
    1,
    "clearing the tower at 4 m takes a lift of at least 9.2 m",
  ),
  ("--tick 1000 --obstacle 3,6,5,van --obstacle 11.1,12,1,wall -o a.svg", 1, "--tick"),
  // The system can't say whether this -o is the attempt's file, but a refusal is told first.
  (
    "--obstacle 0.9,2,1,post --attempt mine.txt -o mine.txt/a.svg",
    1,
    "start inside the post at 0.9 m",
  ),
  ("--attempt mine.txt -o mine.txt/a.svg", 3, "mine.txt"),
]

test "a job that fails saves nothing, and leaves the attempt's file as it was" with scenarios {
  (options, exit_code, reason) = each(failed_jobs)
  written = "push 100% at 0 for 1\nbrake 100% at 12 for 1\n"
  with_tool(() => {
    write_file("mine.txt", written)
    outcome = run_command("--cable 6 --pane 2x1.5 --to 10 {options}")
    expect outcome.exit_code == exit_code and outcome.stderr.contains(reason)
    expect outcome.stdout == "" and read_file("a.svg") is none and read_file("mine.txt") == written
  })
}
