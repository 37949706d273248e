// These tests run the real main on a simulated machine. Python reads a copy of testdata/.
import server/scenarios { CommandResult, read_file, run_command }

fn with_tool(scene: fn()) {
  scenarios.run(main, autostart: false, files: [("testdata/caps/keep", "")], scene)
}

test "the threads and the report are saved" with scenarios {
  with_tool(() => {
    expect run_command("testdata/caps out")
      == CommandResult { stdout: "4 messages in 4 threads, 0 duplicates merged, 0 skipped.\n" }
    expect read_file("out/report.txt") is some(report) and report.contains("sizes.mbox, message 4")
    expect read_file("out/threads.txt") is some(threads) and threads.contains("#4 ")
  })
}

test "the results never go among the archives" with scenarios {
  out = each("testdata/caps", "testdata/caps/new/out", "testdata")
  refusal = "mend-threads: neither ARCHIVES nor OUT may be inside the other\n"
  with_tool(() => {
    expect run_command("testdata/caps {out}") == CommandResult { exit_code: 2, stderr: refusal }
    expect read_file("{out}/threads.txt") is none
  })
}

data Results { summary: Text, threads: Text, report: Text }

// Runs the command on a folder in testdata/cases.
fn results_of(name: Str) -> Results {
  var results = Results { summary: "", threads: "", report: "" }
  scenarios.run(main, autostart: false, files: [("testdata/cases/{name}/keep", "")], () => {
    ran = run_command("testdata/cases/{name} out")
    expect ran.exit_code == 0 and ran.stderr == ""
    results = Results {
      summary: ran.stdout,
      threads: read_file("out/threads.txt") else panic("the threads are saved"),
      report: read_file("out/report.txt") else panic("the report is saved"),
    }
  })

  results
}

test "a short title doesn't make up for a short quote" with scenarios {
  results = results_of(each("stock-phrase", "short-title"))
  expect results.summary == "2 messages in 2 threads, 0 duplicates merged, 0 skipped.\n"
  expect results.report.contains("#2 quotes #1, but the quote is too short")
  expect not results.report.contains("don't match")
}

test "twenty words are enough under Help, and six under a title of three words" with scenarios {
  results = results_of("enough-words")
  expect results.summary == "4 messages in 2 threads, 0 duplicates merged, 0 skipped.\n"
  expect not results.report.contains("don't match")
}

test "a badly wrapped subject doesn't make its message missing" with scenarios {
  results = results_of("wrapped-subject")
  expect results.summary == "2 messages in 1 thread, 0 duplicates merged, 0 skipped.\n"
  expect results.threads.contains(
    "#1 ann@x.org, 2004-03-01 10:00 UTC\n| that wrapped badly\n| Bring gloves.\n"
  )
  expect results.threads.contains("Reply to #1 (recorded)")
}

test "a smiley straight below the headers is text" with scenarios {
  expect results_of("smiley").summary == "1 message in 1 thread, 1 duplicate merged, 0 skipped.\n"
}

test "a pasted log stays whole, in the post that it was pasted into" with scenarios {
  results = results_of("pasted-log")
  expect results.summary == "2 messages in 1 thread, 0 duplicates merged, 0 skipped.\n"
  expect results.threads.contains("""
    #1 ann@x.org, 2004-03-01 10:00 UTC
    | My log says
    |
    | From bob@x.org Mon Mar  1 09:00:00 2004
    |  Subject: Honey
    |   Folder: trash 1234
    |
    | Why was it dropped?
    """)
}

test "a sender's address in brackets joins no strangers" with scenarios {
  results = results_of("address")
  expect results.summary == "5 messages in 3 threads, 0 duplicates merged, 0 skipped.\n"
  expect not results.threads.contains("MISSING") and results.report.contains("Gaps (0)")
}

test "an encoded forward reads the same as a plain one" with scenarios {
  results = results_of("encoded-forward")
  expect results.summary == "1 message in 1 thread, 2 duplicates merged, 0 skipped.\n"
  expect results.threads.contains("| A swarm is in the churchyard, and 1=1.\n")
}
