// These tests run the real main, and the real Python, on a simulated machine.
import server/scenarios { CommandResult, run_command }

const coin = `
  {
    "tables": {"coin": [{"item": "heads", "weight": 1}, {"item": "tails", "weight": 3}]},
    "boxes": [{"id": "coin", "name": "Coin", "table": "coin", "draws": [2]}]
  }
  `

fn with_file(source: Str, scene: fn()) {
  scenarios.run(main, autostart: false, files: [("in.json", source)], scene)
}

test "the old figures are printed" with scenarios {
  with_file(coin, () => {
    expect run_command("in.json") == CommandResult { stdout: "coin heads 2500\ncoin tails 7500\n" }
  })
}

test "a table that Python refuses is reported" with scenarios {
  with_file(coin.replace(`"item": "heads"`, `"table": "coin"`), () => {
    expect run_command("in.json")
      == CommandResult { exit_code: 1, stderr: "prize-odds: the table \"coin\" contains itself\n" }
  })
}

test "a missing file is reported" with scenarios {
  with_file(coin, () => {
    expect run_command("x")
      == CommandResult { exit_code: 2, stderr: "prize-odds: \"x\": no such file or folder\n" }
  })
}
