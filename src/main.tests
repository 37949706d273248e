// These tests run the real main on a simulated machine. Python reads a copy of testdata/.
import server/scenarios { CommandResult, read_file, run_command }

fn with_tool(scene: fn()) {
  scenarios.run(main, autostart: false, files: [("testdata/caps/keep", "")], scene)
}

test "the threads and the report are saved" with scenarios {
  with_tool(() => {
    expect run_command("testdata/caps out")
      == CommandResult { stdout: "4 messages in 4 threads, 0 duplicates merged, 0 skipped.\n" }
    expect read_file("out/report.txt") is some(report) and report.contains("sizes.mbox, message 4")
    expect read_file("out/threads.txt") is some(threads) and threads.contains("#4 ")
  })
}

test "the results never go among the archives" with scenarios {
  out = each("testdata/caps", "testdata/caps/new/out", "testdata")
  refusal = "mend-threads: neither ARCHIVES nor OUT may be inside the other\n"
  with_tool(() => {
    expect run_command("testdata/caps {out}") == CommandResult { exit_code: 2, stderr: refusal }
    expect read_file("{out}/threads.txt") is none
  })
}
