// These tests run the real main on a simulated machine.
import server/scenarios { CommandResult, run_command, start_command, write_file }
import ./samples

fn with_tool(scene: fn()) {
  scenarios.run(main, autostart: false, () => {
    write_file("words", samples.dictionary_file)
    write_file("good", samples.submission("トマト / 塩", "トマトに塩をふる"))
    write_file("bad", samples.submission("トマト / 塩", "トマトに★をふる"))
    scene()
  })
}

const bad_notes = """
  bad:3:1: problem: 塩 is never added [never-added]
  bad:5:5: problem: no ingredient is marked ★ [undefined-group]

  """

test "a problem is printed with its place, and the exit code is 1" with scenarios {
  with_tool(() => {
    expect run_command("-d words good") == CommandResult {}
    expect run_command("--dictionary words bad good")
      == CommandResult { exit_code: 1, stdout: bad_notes }
  })
}

test "a trace shows each move" with scenarios {
  with_tool(() => {
    steps = "ボウルに★の1/3とトマトを入れる。 / 残りの★は捨てる。 / 皿にトマトを盛る。"
    input = samples.submission("トマト / ★塩 / ★酢", steps)
    expect run_command("-d words --trace", input: input).stdout == """
      -:6:15: step 1: 1/3 of 塩, 1/3 of 酢, トマト -> ボウル #1
      -:7:6: step 2: 2/3 of 塩, 2/3 of 酢 -> discarded
      -:8:7: step 3: 1/3 of 塩, 1/3 of 酢, トマト -> 皿 #2 (the dish)

      """
  })
}

test "a question alone doesn't fail the check" with scenarios {
  with_tool(() => {
    result = run_command(
      each("-d words", "-d words -"),
      input: samples.submission("トマト", "トマトに酢をふる"),
    )
    expect result.exit_code == 0 and result.stdout.starts_with("-:4:5: question: 酢 isn't in")
  })
}

test "a submission that can't be read doesn't hold up the others" with scenarios {
  with_tool(() => {
    write_file("empty", "")
    write_file("shift-jis", [0x8d, 0xde, 0x97, 0xbf])
    expect run_command("-d words missing empty shift-jis bad") == CommandResult {
      exit_code: 2,
      stdout: bad_notes,
      stderr: """
        recipe-check: missing: no such file or folder
        recipe-check: empty: there are no ingredients under a 材料 heading
        recipe-check: shift-jis: the text isn't UTF-8

        """,
    }
  })
}

test "a mistake in the dictionary stops the run" with scenarios {
  with_tool(() => {
    write_file("words", "[actions]\nfry: 揚げる")
    expect run_command("-d words bad")
      == CommandResult { exit_code: 2, stderr: "recipe-check: words:2: there's no action fry\n" }
    expect run_command("bad").exit_code == 2
    expect run_command("--help").stdout.contains("usage")
  })
}

test "a submission can't send escapes to the terminal" with scenarios {
  with_tool(() => {
    result =
      run_command("-d words", input: samples.submission("トマト / 謎\u{1b}c", "トマトを盛る"))
    expect result.stdout == "-:3:1: problem: 謎\u{fffd}c is never added [never-added]\n"
  })
}

test "a reader that goes away ends the tool with 141" with scenarios {
  with_tool(() => {
    process = start_command("-d words bad")
    process.close_output()
    expect process.wait_for_exit(1m) == 141
  })
}
