// These run the real main on a simulated machine.
import server/scenarios { CommandResult, run_command, start_command, write_file }
import ./samples { carton, plan_of }

const rules: Str = embed "../examples/rules.json"
const first: Str = embed "../examples/first.json"
const sound: Str = embed "../examples/sound.json"
const crushed: Str = embed "../examples/crushed.json"
const buried: Str = embed "../examples/buried.json"

fn with_tool(scene: fn()) {
  scenarios.run(
    main,
    autostart: false,
    files: [("rules", rules), ("sound", sound), ("crushed", crushed), ("buried", buried)],
    scene,
  )
}

fn refusal(message: Str) -> CommandResult {
  CommandResult { exit_code: 2, stderr: "stack-check: {message}\n" }
}

test "the first example in README.md runs as it's shown" with scenarios {
  with_tool(() => {
    expect run_command("--rules rules -", input: first) == CommandResult {
      exit_code: 1,
      stdout: """
        RESTACK: 3 cartons, 19.5 kg
        - cereal is crushed under soup: it carries 8 kg, limit 6 kg.
        Fix: move soup onto beans, 40 cm in from the left edge and flush with the front edge of the pallet.

        """,
    }
  })
}

test "a sound plan passes, from a file or from standard input" with scenarios {
  with_tool(() => {
    passed = CommandResult { stdout: "PASS: 6 cartons, 51.6 kg\n" }
    expect run_command("--rules rules sound") == passed
    expect run_command("--rules rules -", input: sound) == passed
  })
}

test "a restack names the cartons at fault, and exits with 1" with scenarios {
  with_tool(() => {
    expect run_command("--rules rules crushed") == CommandResult {
      exit_code: 1,
      stdout: """
        RESTACK: 6 cartons, 51.6 kg
        - cereal is crushed under tomatoes: it carries 9.6 kg, limit 6 kg.
        Fix: move tomatoes onto beans, flush with the left edge and flush with the front edge of the pallet.

        """,
    }
  })
}

test "--loads lists what each carton carries" with scenarios {
  with_tool(() => {
    lines = run_command("--rules rules sound --loads").stdout
    expect lines.contains("\nbeans carries 6.4 kg of 90 kg, and bears on the pallet.\n")
    expect lines.ends_with(
      "\ntomatoes carries 0 kg of 80 kg, and bears on beans (6.4 kg) and soup (3.2 kg).\n"
    )
  })
}

test "--loads shows a share that crosses the contact gap" with scenarios {
  cartons = [
    carton("beans", 0, 0, 0, 400, 300, 200, weight: 12000, max_load: 90000),
    carton("soup", 400, 0, 0, 400, 300, 197, weight: 10000, max_load: 2250),
    carton("rice", 100, 0, 200, 400, 300, 150, weight: 6000, max_load: 40000),
    carton("tea", 100, 0, 350, 400, 300, 100, weight: 3000, max_load: 5000),
  ]

  with_tool(() => {
    write_file(
      "gap",
      `{"goods": ["food"], "min_support_percent": 75, "max_overhang_mm": 0, `
        + `"max_off_center_mm": 150, "contact_gap_mm": 3}`,
    )

    plan = json.encode(plan_of(cartons, 800, 300))
    expect run_command("--rules gap --loads -", input: plan) == CommandResult {
      stdout: """
        PASS: 4 cartons, 31 kg
        beans carries 6.75 kg of 90 kg, and bears on the pallet.
        soup carries 2.25 kg of 2.25 kg, and bears on the pallet.
        rice carries 3 kg of 40 kg, and bears on beans (6.75 kg) and soup (2.25 kg).
        tea carries 0 kg of 5 kg, and bears on rice (3 kg).

        """,
    }
  })
}

test "--json prints the whole report" with scenarios {
  with_tool(() => {
    run = run_command("--rules rules crushed --json")
    report = json.parse(run.stdout)
    expect run.exit_code == 1 and report.at("verdict").text() == "restack"
    expect report.at("faults").item(0).at("fault").text() == "crushed"
    expect report.at("faults").item(0).at("load_g").int() == 9600
    expect report.at("fix").at("move").at("z_mm").int() == 200
    expect report.at("pallet_load_g").int() == 51_600
  })
}

test "the JSON report has the exact place in millimeters, and not the rounded one" with scenarios {
  with_tool(() => {
    write_file(
      "loose",
      `{"goods": ["food"], "min_support_percent": 75, "max_overhang_mm": 0, "max_off_center_mm": 600}`,
    )
    plan = `{"pallet": {"width_mm": 1200, "depth_mm": 800}, "cartons": [{"id": "tea", `
      + `"goods": "food", "x_mm": 1125, "y_mm": 250, "z_mm": 0, "width_mm": 100, "depth_mm": 200, `
      + `"height_mm": 100, "weight_g": 800, "max_load_g": 9000}]}`
    y_mm = each(250, 253)
    run = run_command("--rules loose --json -", input: plan.replace("250", "{y_mm}"))
    expect run.exit_code == 1
    expect json.encode(json.parse(run.stdout).root().tree())
      == `{"verdict":"restack","faults":[{"fault":"overhang","carton":"tea","side":"right",`
        + `"overhang_mm":25,"max_overhang_mm":0}],"fix":{"move":{"carton":"tea","x_mm":1100,"y_mm":`
        + "{y_mm}"
        + `,"z_mm":0,"is_turned":false},"from_under":[],"onto":[],"under":[]},"pallet_load_g":800,`
        + `"cartons":[{"carton":"tea","load_g":0,"max_load_g":9000,"rests_on":[]}]}`
  })
}

test "--steps changes the answer only for a plan that fails and has no single move" with scenarios {
  with_tool(() => {
    args = "--rules rules {each("sound", "crushed")} {each("--loads", "--json")}"
    expect run_command("{args} --steps") == run_command(args)
  })
}

test "--steps replaces the line about rebuilding, and --loads is still of the plan as given"
    with scenarios {
  with_tool(() => {
    plain = run_command("--rules rules buried --loads").stdout
    expect run_command("--rules rules buried --loads --steps") == CommandResult {
      exit_code: 1,
      stdout: plain.replace(
        "No single move was found that fixes this. Rebuild around the cartons named above.",
        """
          Steps:
          1. Take off bleach.
          2. Take off rice.
          3. Take off beans.
          4. Put beans onto the deck, flush with the left edge and flush with the front edge of the pallet.
          5. Put rice back where it was.
          Then it passes: 2 cartons, 17 kg.
          Left for another pallet: bleach (14 kg).
          """,
      ),
    }
  })
}

test "with --json the report gains the restack, whose plan can be read back" with scenarios {
  with_tool(() => {
    run = run_command("--rules rules buried --json --steps")
    report = json.parse(run.stdout)
    expect run.exit_code == 1
    expect report.root().entries().map(member => "{member.name}")
      == ["verdict", "faults", "restack", "pallet_load_g", "cartons"]

    restack = report.at("restack")
    expect restack.entries().map(member => "{member.name}")
      == ["take_off", "put_back", "left_off", "plan"]
    expect restack.at("take_off").decode<List<Text>>() == ["bleach", "rice", "beans"]
    expect restack.at("left_off").decode<List<Text>>() == ["bleach"]
    expect json.encode(restack.at("put_back").item(1).tree())
      == `{"move":{"carton":"rice","x_mm":20,"y_mm":0,"z_mm":200,"is_turned":false},`
        + `"from_under":[],"onto":["beans"],"under":[]}`
    expect run_command("--rules rules -", input: restack.at("plan").json())
      == CommandResult { stdout: "PASS: 2 cartons, 17 kg\n" }
  })
}

test "input that can't be judged gets a reason and no verdict" with scenarios {
  with_tool(() => {
    expect run_command("--rules rules missing") == refusal("\"missing\": no such file or folder")
    expect run_command("--rules rules -", input: sound.replace("9600", "0"))
      == refusal("in the plan: \"cartons[5].weight_g\": must be 1 to 1000000000")
    expect run_command("--rules rules -", input: sound.replace("\"soup\"", "\"beans\""))
      == refusal("two cartons have the id beans")
    expect run_command("--rules rules -", input: sound.replace("soup", `a\nPASS`))
      == refusal("in the plan: \"cartons[1].id\": must be printable, and not blank")

    write_file("typo", rules.replace("never_above", "never_abov"))
    expect run_command("--rules typo sound")
      == refusal("in the rules: line 9: never_abov isn't allowed here. Did you mean never_above?")
  })
}

test "two cartons that overlap by a millimeter are refused" with scenarios {
  cartons = [
    carton("beans", 0, 0, 0, 400, 300, 200, weight: 12000, max_load: 90000),
    carton("rice", 399, 0, 0, 400, 300, 150, weight: 5000, max_load: 40000),
  ]

  with_tool(() => {
    write_file("overlap", json.encode(plan_of(cartons, 800, 300)))
    expect run_command("--rules rules overlap") == refusal("beans and rice take up the same space")
  })
}

test "ids that read the same are refused as a repeated id" with scenarios {
  with_tool(() => {
    expect run_command("--rules rules -", input: sound.replace(`"soup"`, `"beans "`))
      == refusal("two cartons have the id beans ")
  })
}

test "goods can't dodge a rule by a second spelling that reads the same" with scenarios {
  with_tool(() => {
    write_file(
      "twins",
      `{"goods": ["food", "soap", "soap "], "min_support_percent": 75, "max_overhang_mm": 0, `
        + `"max_off_center_mm": 150, "never_above": [{"goods": "soap", "over": "food"}]}`,
    )

    plan = plan_of([carton("rice", 0, 0, 0), carton("bars", 0, 0, 200, goods: "soap ")], 400, 400)
    expect run_command("--rules twins -", input: json.encode(plan))
      == refusal(`the list of goods has "soap" and "soap ", which read the same`)
  })
}

test "ids that read differently are accepted, and printed as they were given" with scenarios {
  with_tool(() => {
    ids = ["baked beans", "Baked beans", "bakedbeans", "rice ", "cafe", "café"]
    row = List.filled_by(ids.size, at => carton(ids[at], 200 * at, 0, 0, width: 200))
    run = run_command("--rules rules --loads -", input: json.encode(plan_of(row, 1200, 400)))
    expect run.exit_code == 0 and run.stdout.starts_with("PASS: 6 cartons, 6 kg\n")
    expect ids.all(id => run.stdout.contains("\n{id} carries "))
  })
}

test "a second set of rules is refused, and doesn't replace the first" with scenarios {
  with_tool(() => {
    write_file(
      "customer",
      `{"goods": ["food", "cleaning"], "min_support_percent": 75, "max_overhang_mm": 30, `
        + `"max_off_center_mm": 150}`,
    )

    args = each(
      "--rules rules --rules customer buried",
      "--rules=customer buried --steps --rules=rules",
      "--rules rules --rules rules buried",
    )

    expect run_command(args) == refusal("--rules was given twice (see --help)")
  })
}

test "a rule that's written twice in one file is refused" with scenarios {
  with_tool(() => {
    write_file("twice", rules.replace(`"never_above"`, `"never_above": [], "never_above"`))
    expect run_command("--rules twice sound")
      == refusal("in the rules: \"never_above\": appears twice")
  })
}

test "a flag may be repeated, since that drops nothing" with scenarios {
  with_tool(() => {
    flag = each("--steps", "--loads", "--json")
    expect run_command("--rules rules buried {flag} {flag}")
      == run_command("--rules rules buried {flag}")
  })
}

test "lost output doesn't look like a pass" with scenarios {
  with_tool(() => {
    process = start_command("--rules rules sound")
    process.close_output()
    expect process.wait_for_exit(1m) == 3
  })
}
