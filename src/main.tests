// These tests run the real main on a simulated machine.
import server/scenarios { CommandResult, run_command, start_command, write_file }
import ./samples

fn with_tool(scene: fn()) {
  scenarios.run(main, autostart: false, () => {
    write_file("words", samples.dictionary_file)
    write_file("good", samples.submission("トマト / 塩", "トマトに塩をふる"))
    write_file("bad", samples.submission("トマト / 塩", "トマトに★をふる"))
    scene()
  })
}

const bad_notes = """
  bad:3:1: problem: 塩 is never added [never-added]
  bad:5:5: problem: no ingredient is marked ★ [undefined-group]

  """

test "a problem is printed with its place, and the exit code is 1" with scenarios {
  with_tool(() => {
    expect run_command("-d words good") == CommandResult {}
    expect run_command("--dictionary words bad good")
      == CommandResult { exit_code: 1, stdout: bad_notes }
  })
}

test "a trace shows each move" with scenarios {
  with_tool(() => {
    steps = "ボウルに★の1/3とトマトを入れる。 / 残りの★は捨てる。 / 皿にトマトを盛る。"
    input = samples.submission("トマト / ★塩 / ★酢", steps)
    expect run_command("-d words --trace", input: input).stdout == """
      -:6:15: step 1: 1/3 of 塩, 1/3 of 酢, トマト -> ボウル #1
      -:7:6: step 2: 2/3 of 塩, 2/3 of 酢 -> discarded
      -:8:7: step 3: 1/3 of 塩, 1/3 of 酢, トマト -> 皿 #2 (the dish)

      """
  })
}

test "a question alone doesn't fail the check" with scenarios {
  with_tool(() => {
    result = run_command(
      each("-d words", "-d words -"),
      input: samples.submission("トマト", "トマトに酢をふる"),
    )
    expect result.exit_code == 0 and result.stdout.starts_with("-:4:5: question: 酢 isn't in")
  })
}

test "a submission that can't be read doesn't hold up the others" with scenarios {
  with_tool(() => {
    write_file("empty", "")
    write_file("shift-jis", [0x8d, 0xde, 0x97, 0xbf])
    expect run_command("-d words missing empty shift-jis bad") == CommandResult {
      exit_code: 2,
      stdout: bad_notes,
      stderr: """
        recipe-check: missing: no such file or folder
        recipe-check: empty: there are no ingredients under a 材料 heading
        recipe-check: shift-jis: the text isn't UTF-8

        """,
    }
  })
}

test "a mistake in the dictionary stops the run" with scenarios {
  with_tool(() => {
    write_file("words", "[actions]\nfry: 揚げる")
    expect run_command("-d words bad")
      == CommandResult { exit_code: 2, stderr: "recipe-check: words:2: there's no action fry\n" }
    expect run_command("bad").exit_code == 2
    expect run_command("--help").stdout.contains("usage")
  })
}

test "a submission with no steps doesn't hold up the others" with scenarios {
  with_tool(() => {
    write_file("words.txt", samples.few_words)
    write_file("a.txt", "材料\n豚肉 200g\n")
    steps = "1. フライパンで豚肉を焼いて取り出す。 / 2. 玉ねぎを炒め、器に盛る。"
    write_file("b.txt", samples.submission("豚肉 200g / 玉ねぎ 1個", steps))
    result = run_command("-d words.txt a.txt b.txt")
    expect result.exit_code == 2 and result.stderr.contains("a.txt")
    expect result.stdout
      == "b.txt:5:16: problem: 豚肉 is set aside in step 1 and never reaches the dish [set-aside]\n"
  })
}

test "a mistake in the dictionary is reported with its line, and nothing is checked"
    with scenarios {
  with_tool(() => {
    write_file("words.txt", "[foods]\n豚肉\n[actions]\nfry: 焼く\n")
    steps = "1. フライパンで豚肉を焼き、器に盛る。"
    write_file("a.txt", samples.submission("豚肉 200g / 玉ねぎ 1個", steps))
    expect run_command("-d words.txt a.txt") == CommandResult {
      exit_code: 2,
      stderr: "recipe-check: words.txt:4: there's no action fry\n",
    }
  })
}

test "a submission can't send escapes to the terminal" with scenarios {
  with_tool(() => {
    result =
      run_command("-d words", input: samples.submission("トマト / 謎\u{1b}c", "トマトを盛る"))
    expect result.stdout == "-:3:1: problem: 謎\u{fffd}c is never added [never-added]\n"
  })
}

test "a reader that goes away ends the tool with 141" with scenarios {
  with_tool(() => {
    process = start_command("-d words bad")
    process.close_output()
    expect process.wait_for_exit(1m) == 141
  })
}

test "answers that can't be read stop the run" with scenarios {
  with_tool(() => {
    write_file("mistaken", "# answers\n[other]\n鍋肌")
    write_file("shift-jis", [0x8d, 0xde, 0x97, 0xbf])
    (file, message) = each(
      ("mistaken", "mistaken:3: expected WORDING = ANSWER"),
      ("missing", "missing: no such file or folder"),
      ("shift-jis", "shift-jis: the text isn't UTF-8"),
    )
    expect run_command("-d words --answers {file} bad")
      == CommandResult { exit_code: 2, stderr: "recipe-check: {message}\n" }
  })
}

const small_dictionary = [
  "[foods]\n豚肉\nひき肉\n玉ねぎ\nなす\nもやし\nご飯",
  "[seasonings]\nしょうゆ 醤油\nみりん\n砂糖\n塩\nカレールー",
  "[staples]\n水",
  "[pans]\nフライパン\n鍋",
  "[bowls]\nボウル",
  "[dishes]\n皿\n器",
  "[actions]\nprepare: 切る 寄せる\nput: 入れる\nadd: 加える 戻す\ntop: かける のせる ふる\nmix: 混ぜる こねる\ncook: 焼く 炒める 煮る ゆでる\nset_aside: 取り出す\ndiscard: 捨てる\nserve: 盛る",
  "[portions]\n1/2: 半量\nrest: 残り",
  "[units]\nml\n小さじ: 5 ml\n大さじ: 15 ml\ng\n個\n本",
  "[fillers]\n弱火",
]

fn with_small_dictionary(scene: fn()) {
  scenarios.run(main, autostart: false, () => {
    write_file("words.txt", small_dictionary.join("\n"))
    scene()
  })
}

test "answers turn questions into problems, at the places that were written" with scenarios {
  with_small_dictionary(() => {
    write_file(
      "answers.txt",
      "# for every submission\n鍋肌から = -\n\n[-]\n  豚肉=豚ロース薄切り肉  # the only pork\n[other.txt]\n豚肉 = 玉ねぎ\n",
    )
    input = samples.submission(
      "豚ロース薄切り肉 200g / 玉ねぎ 1個 / 醤油 大さじ1 / みりん 大さじ1",
      "1. フライパンで豚肉を焼き、醤油を加える。 / 2. 鍋肌からみりんと醤油を加える。 / 3. 器に盛る。",
    )
    expect run_command("-d words.txt --answers answers.txt", input: input) == CommandResult {
      exit_code: 1,
      stdout: """
        -:3:1: problem: 玉ねぎ is never added [never-added]
        -:8:12: problem: 醤油 is used again, but none is left after step 1 [used-twice]

        """,
    }
  })
}

test "a submission has its own answers, and one with no question has none" with scenarios {
  with_small_dictionary(() => {
    write_file(
      "answers.txt",
      "ハンバーグ = ②\n砂糖 = 砂糖と塩\n[a.txt]\nハンバーグ = ? ひき肉\n[b.txt]\nハンバーグ = ①\n",
    )
    write_file(
      "a.txt",
      samples.submission(
        "ひき肉 200g / 醤油 大さじ1",
        "1. ボウルにひき肉を入れてこねる。 / 2. フライパンで①を焼いて取り出す。 / 3. 器にハンバーグを盛り、醤油をかける。",
      ),
    )
    write_file(
      "b.txt",
      samples.submission(
        "ひき肉 200g / なす 1本",
        "1. フライパンでひき肉を焼いて取り出す。 / 2. なすを焼く。 / 3. 器にハンバーグとなすを盛る。",
      ),
    )
    write_file(
      "c.txt",
      samples.submission(
        "なす 1本 / 砂糖 大さじ1 / 塩 小さじ1",
        "1. フライパンでなすを炒め、砂糖を加える。 / 2. 器に盛る。",
      ),
    )
    expect run_command("-d words.txt --answers answers.txt a.txt b.txt c.txt") == CommandResult {
      exit_code: 1,
      stdout: "c.txt:4:1: problem: 塩 is never added [never-added]\n",
    }
  })
}

test "what an answer leaves unknown still gets its question" with scenarios {
  with_small_dictionary(() => {
    write_file("answers.txt", "カレー = ②\nカレーの鍋 = 鍋\nあらじお = 粗じお\n粗じお = 塩\n")
    input = samples.submission(
      "豚肉 200g / カレールー 50g / ご飯 300g / 塩 小さじ1",
      "1. 鍋で豚肉を炒め、水を加えて煮る。 / 2. カレーの鍋にカレールーを入れる。 / 3. 器にご飯を盛り、カレーをかける。 / 4. あらじおをふる。",
    )
    expect run_command("-d words.txt --answers answers.txt", input: input) == CommandResult {
      stdout: """
        -:5:1: question: 塩 is never added, or does the wording on line 10 explain it? [never-added]
        -:10:4: question: what does 粗じお mean? [unclear]

        """,
    }
  })
}

test "a trace follows the answers" with scenarios {
  with_small_dictionary(() => {
    write_file("answers.txt", "合わせﾀﾞﾚ = ★の半量\n薬味だれ = ☆\n")
    input = samples.submission(
      "なす 2本 / ★醤油 大さじ2 / ★みりん 大さじ2",
      "1. フライパンでなすを焼き、合わせダレを加える。 / 2. 器に盛り、薬味だれをかける。",
    )
    expect run_command("-d words.txt --answers answers.txt --trace", input: input)
      == CommandResult {
        exit_code: 1,
        stdout: """
          -:6:13: step 1: なす -> フライパン #1
          -:6:22: step 1: 1/2 of 醤油, 1/2 of みりん -> フライパン #1
          -:7:6: step 2: なす, 1/2 of 醤油, 1/2 of みりん -> 器 #2 (the dish)
          -:3:2: problem: 1/2 of ★ (醤油、みりん) is left after step 1 and never added [partly-added]
          -:7:9: problem: no ingredient is marked ☆ (the list has ★) [undefined-group]

          """,
      }
  })
}

test "a second, different answer stops the run" with scenarios {
  with_small_dictionary(() => {
    write_file("answers.txt", "鍋肌 = -\n鍋肌 = -\n[a.txt]\n鍋肌 = フライパン\n鍋肌 = 鍋\n")
    input = samples.submission("なす 1本 / 塩 小さじ1", "1. フライパンでなすを焼き、器に盛る。")
    expect run_command("-d words.txt --answers answers.txt", input: input) == CommandResult {
      exit_code: 2,
      stderr: "recipe-check: answers.txt:5: 鍋肌 already has another answer\n",
    }
  })
}

fn write_batch() {
  write_file(
    "a.txt",
    samples.submission(
      "なす 2本 / 醤油 大さじ1 / 塩 小さじ1",
      "1. フライパンでなすを焼き、奥に寄せる。 / 2. 鍋肌から醤油を加える。 / 3. 器に盛る。",
    ),
  )
  write_file(
    "b.txt",
    samples.submission(
      "豚ロース薄切り肉 200g / 豆もやし 100g / 醤油 大さじ1",
      "1. フライパンで豚肉を焼く。 / 2. モヤシを加え、鍋肌から醤油を加える。 / 3. 器に豚肉を盛る。",
    ),
  )
  write_file(
    "c.txt",
    samples.submission("なす 1本 / 塩 小さじ1", "1. フライパンでなすを焼き、器に盛る。"),
  )
  write_file(
    "d.txt",
    samples.submission(
      "豚バラ肉 100g / 豚もも肉 100g / 醤油 大さじ1",
      "1. フライパンで豚肉を焼く。 / 2. 奥に寄せ、手前に醤油を入れる。 / 3. 鍋肌から水を加える。 / 4. 鍋肌から水を加え、器に盛る。",
    ),
  )
}

test "a sheet has the shared wordings first, and then each submission's" with scenarios {
  with_small_dictionary(() => {
    write_batch()
    expect run_command("-d words.txt --ask a.txt b.txt c.txt d.txt") == CommandResult {
      stdout: """
        鍋肌 = ? # 3 submissions, first a.txt:7
        奥 = ? # 2 submissions, first a.txt:6
        [b.txt]
        豚肉 = ? 豚ロース薄切り肉 # b.txt:6
        モヤシ = ? 豆もやし # b.txt:7
        [d.txt]
        豚肉 = ? # d.txt:6
        手前 = ? # d.txt:7

        """,
    }
  })
}

test "an unedited sheet leaves the questions as they were" with scenarios {
  with_small_dictionary(() => {
    write_batch()
    write_file(
      "answers.txt",
      "鍋肌 = ? # 3 submissions, first a.txt:7\n奥 = ? # 2 submissions, first a.txt:6\n[b.txt]\n豚肉 = ? 豚ロース薄切り肉 # b.txt:6\nモヤシ = ? 豆もやし # b.txt:7\n[d.txt]\n豚肉 = ? # d.txt:6\n手前 = ? # d.txt:7\n",
    )
    expect run_command("-d words.txt --answers answers.txt b.txt c.txt") == CommandResult {
      exit_code: 1,
      stdout: """
        b.txt:2:1: question: 豚ロース薄切り肉 is never added, or does the wording on line 6 explain it? [never-added]
        b.txt:3:1: question: 豆もやし is never added, or does the wording on line 6 explain it? [never-added]
        b.txt:6:10: question: 豚肉 isn't in the ingredient list: is it missing, or listed by another name? [not-listed]
        b.txt:7:4: question: what does モヤシ or 鍋肌 mean? [unclear]
        b.txt:8:6: question: 豚肉 isn't in the ingredient list: is it missing, or listed by another name? [not-listed]
        c.txt:3:1: problem: 塩 is never added [never-added]

        """,
    }
  })
}

test "a sheet has what's still asked about, in the submissions that can be read" with scenarios {
  with_small_dictionary(() => {
    write_batch()
    write_file(
      "answers.txt",
      "鍋肌から = -\n[b.txt]\n豚肉 = 豚ロース薄切り肉\nモヤシ = ? 豆もやし\n[d.txt]\n奥 = -\n",
    )
    expect run_command(
      "-d words.txt --answers answers.txt --ask a.txt b.txt c.txt d.txt missing.txt"
    )
      == CommandResult {
        exit_code: 2,
        stdout: """
          [a.txt]
          奥 = ? # a.txt:6
          [b.txt]
          モヤシ = ? 豆もやし # b.txt:7
          [d.txt]
          豚肉 = ? # d.txt:6
          手前 = ? # d.txt:7

          """,
        stderr: "recipe-check: missing.txt: no such file or folder\n",
      }
  })
}

test "a sheet may be for standard input, and can't have a trace" with scenarios {
  with_tool(() => {
    expect run_command("-d words --ask", input: samples.submission("トマト", "トマトに酢をふる"))
      == CommandResult { stdout: "[-]\n酢 = ? # -:4\n" }
    expect run_command("-d words --ask bad") == CommandResult {}
    refused = run_command("-d words --ask --trace bad")
    expect refused.exit_code == 2 and refused.stdout == ""
    expect refused.stderr.contains("--ask can't be used with --trace")
  })
}

test "a stored leftover is traced, and a forgotten food is still a problem" with scenarios {
  with_tool(() => {
    input = samples.submission(
      "豚肉 200g / 玉ねぎ 1個",
      "1. フライパンで豚肉と玉ねぎの半量を炒める。 / 2. 器に盛る。 / 3. 残りの玉ねぎは冷凍する。",
    )
    expect run_command("-d words --trace", input: input) == CommandResult {
      stdout: """
        -:5:20: step 1: 豚肉, 1/2 of 玉ねぎ -> フライパン #1
        -:6:6: step 2: 豚肉, 1/2 of 玉ねぎ -> 器 #2 (the dish)
        -:7:11: step 3: 1/2 of 玉ねぎ -> stored

        """,
    }

    expect run_command("-d words", input: input.replace("残りの玉ねぎ", "玉ねぎの1/4"))
      == CommandResult {
        exit_code: 1,
        stdout: "-:3:1: problem: 1/4 of 玉ねぎ is left after step 3 and never added [partly-added]\n",
      }
  })
}

test "a sheet's wordings with brackets, spaces and line breaks can be answered" with scenarios {
  with_small_dictionary(() => {
    input = samples.submission(
      "豚肉 200g / 玉ねぎ 1個",
      "1. フライパンで豚肉をソテー(強め)する。 / 2. オニオン スライスを加える。 / 3. 器に盛り、パラパラ / シャキシャキをのせる。",
    )
    expect run_command("-d words.txt --ask", input: input) == CommandResult {
      stdout: """
        [-]
        ソテー(強め)する = ? # -:5
        オニオン スライス = ? # -:6
        パラパラ = ? # -:7
        シャキシャキ = ? # -:8

        """,
    }

    write_file(
      "answers.txt",
      "[-]\nソテー(強め)する = 焼く\nオニオン スライス = 玉ねぎの半量\nパラパラ = -\nシャキシャキ = 玉ねぎの1/4\n",
    )
    expect run_command("-d words.txt --answers answers.txt", input: input) == CommandResult {
      exit_code: 1,
      stdout: "-:3:1: problem: 1/4 of 玉ねぎ is left after step 3 and never added [partly-added]\n",
    }
  })
}
