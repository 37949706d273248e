// These tests run the real main on a simulated machine. Python reads a copy of testdata/.
import io
import server/scenarios { CommandResult, read_file, run_command }

// Starts the machine with these folders of testdata/cases. Each only has to exist on its disk.
fn with_cases(names: [Str], scene: fn()) {
  paths = names.map(name => "testdata/cases/{name}/keep")
  scenarios.run(main, autostart: false, files: paths.map(path => (path[..], "".bytes)), scene)
}

fn run_case(name: Str, options: Str = "") -> CommandResult {
  run_command("testdata/cases/{name} out {options}")
}

fn publish(name: Str) -> CommandResult { run_case(name, "--site") }

// What a run gives if it skips nothing. It only prints a second line for the site.
fn printed(summary: Str, site_summary: Str = "") -> CommandResult {
  CommandResult {
    stdout: summary + if site_summary.is_empty() { "\n" } else { "\n{site_summary}\n" },
  }
}

fn saved(name: Str) -> Text { read_file("out/{name}") else panic("{name} is saved") }

fn site_file(name: Str) -> Text { saved("site/{name}") }

test "the threads and the report are saved" with scenarios {
  with_cases(["caps"], () => {
    expect run_case("caps") == printed("4 messages in 4 threads, 0 duplicates merged, 0 skipped.")
    expect saved("report.txt").contains("sizes.mbox, message 4")
    expect saved("threads.txt").contains("#4 ")
  })
}

test "the results never go among the archives" with scenarios {
  out = each(
    "testdata/cases/caps",
    "testdata/cases/caps/out",
    "testdata/cases/caps/new/out",
    "testdata",
  )
  refusal = "mend-threads: neither ARCHIVES nor OUT may be inside the other\n"
  with_cases(["caps"], () => {
    expect run_command("testdata/cases/caps {out}")
      == CommandResult { exit_code: 2, stderr: refusal }
    expect read_file("{out}/threads.txt") is none
  })
}

test "a short title doesn't make up for a short quote" with scenarios {
  name = each("stock-phrase", "short-title")
  with_cases([name], () => {
    expect run_case(name) == printed("2 messages in 2 threads, 0 duplicates merged, 0 skipped.")
    expect saved("report.txt").contains("#2 quotes #1, but the quote is too short")
    expect not saved("report.txt").contains("don't match")
  })
}

test "twenty words are enough under Help, and six under a title of three words" with scenarios {
  with_cases(["enough-words"], () => {
    expect run_case("enough-words")
      == printed("4 messages in 2 threads, 0 duplicates merged, 0 skipped.")
    expect not saved("report.txt").contains("don't match")
  })
}

test "a badly wrapped subject doesn't make its message missing" with scenarios {
  with_cases(["wrapped-subject"], () => {
    expect run_case("wrapped-subject")
      == printed("2 messages in 1 thread, 0 duplicates merged, 0 skipped.")
    expect saved("threads.txt")
      .contains("#1 ann@x.org, 2004-03-01 10:00 UTC\n| that wrapped badly\n| Bring gloves.\n")
    expect saved("threads.txt").contains("Reply to #1 (recorded)")
  })
}

test "a smiley straight below the headers is text" with scenarios {
  with_cases(["smiley"], () => {
    expect run_case("smiley") == printed("1 message in 1 thread, 1 duplicate merged, 0 skipped.")
  })
}

test "a pasted log stays whole, in the post that it was pasted into" with scenarios {
  with_cases(["pasted-log"], () => {
    expect run_case("pasted-log")
      == printed("2 messages in 1 thread, 0 duplicates merged, 0 skipped.")
    expect saved("threads.txt").contains("""
      #1 ann@x.org, 2004-03-01 10:00 UTC
      | My log says
      |
      | From bob@x.org Mon Mar  1 09:00:00 2004
      |  Subject: Honey
      |   Folder: trash 1234
      |
      | Why was it dropped?
      """)
  })
}

test "a sender's address in brackets joins no strangers" with scenarios {
  with_cases(["address"], () => {
    expect run_case("address")
      == printed("5 messages in 3 threads, 0 duplicates merged, 0 skipped.")
    expect not saved("threads.txt").contains("MISSING") and saved("report.txt").contains("Gaps (0)")
  })
}

test "an encoded forward reads the same as a plain one" with scenarios {
  with_cases(["encoded-forward"], () => {
    expect run_case("encoded-forward")
      == printed("1 message in 1 thread, 2 duplicates merged, 0 skipped.")
    expect saved("threads.txt").contains("| A swarm is in the churchyard, and 1=1.\n")
  })
}

test "an envelope's date lets a short quote count, and a late one not" with scenarios {
  with_cases(["envelope-prompt", "envelope-late"], () => {
    expect run_case("envelope-prompt")
      == printed("2 messages in 1 thread, 0 duplicates merged, 0 skipped.")
    expect run_case("envelope-late")
      == printed("2 messages in 2 threads, 0 duplicates merged, 0 skipped.")
  })
}

test "one odd line doesn't garble a Japanese post" with scenarios {
  with_cases(["japanese"], () => {
    expect run_case("japanese")
      == printed("3 messages in 3 threads, 1 duplicate merged, 0 skipped.")
    for line in ["Café list", "①", "ｱ"] {
      expect saved("threads.txt").contains("| こんにちは\n| {line}\n")
    }
  })
}

test "an HTML post means what its plain copy does" with scenarios {
  with_cases(["html-meaning"], () => {
    expect run_case("html-meaning")
      == printed("1 message in 1 thread, 1 duplicate merged, 0 skipped.")
    expect saved("threads.txt")
      .contains("| With 10^6 spores, H_2O_2 is [struck: not] enough.\n|\n| Ann\n")
  })
}

test "a reply is guessed by the marked text below its divider" with scenarios {
  with_cases(["outlook"], () => {
    expect run_case("outlook")
      == printed("4 messages in 2 threads, 0 duplicates merged, 0 skipped.")
    for reply in ["#2", "#3"] {
      expect saved("report.txt")
        .contains("{reply} probably replies to #1: 28 of its 28 quoted words")
    }
  })
}

test "an unmarked copy of a post is a quote of it, and not of what it quoted" with scenarios {
  with_cases(["unmarked-copy"], () => {
    expect run_case("unmarked-copy")
      == printed("4 messages in 1 thread, 0 duplicates merged, 0 skipped.")
    expect saved("threads.txt").count("Probably a reply to #2 (GUESS)") == 2
  })
}

test "From and Sent don't make a forward read as a reply" with scenarios {
  with_cases(["unmarked-forward"], () => {
    expect run_case("unmarked-forward")
      == printed("4 messages in 2 threads, 0 duplicates merged, 0 skipped.")
    expect saved("threads.txt").contains("\n#4 Ed ")
  })
}

test "a line of IDs continues References, even if it isn't indented" with scenarios {
  with_cases(["wrapped-references"], () => {
    expect run_case("wrapped-references")
      == printed("3 messages in 1 thread, 0 duplicates merged, 0 skipped.")
    expect saved("threads.txt").contains("Reply to #2 (recorded)")
      and not saved("threads.txt").contains("bo2@x")
    expect saved("report.txt").contains("#2 follows #1 in the References of #3")
  })
}

test "old Mac files, joined files and Maildirs are read, and the rest is listed" with scenarios {
  with_cases(["odd-files"], () => {
    summary = printed("5 messages in 4 threads, 0 duplicates merged, 2 skipped.")
    expect run_case("odd-files") == CommandResult { ..summary, exit_code: 1 }
    expect saved("report.txt").contains("  joined.mbox: it doesn't begin with mail")
    expect saved("report.txt").contains("  old.bz2: it's compressed")
    expect saved("threads.txt").contains("| Wired or not?\n")
    expect saved("threads.txt").contains("| From: Flo <flo@x.org>\n")
  })
}

test "a signature, a forward and a copy with no divider are no evidence" with scenarios {
  with_cases(["not-evidence"], () => {
    expect run_case("not-evidence")
      == printed("4 messages in 4 threads, 0 duplicates merged, 0 skipped.")
    expect saved("report.txt").contains("#2 quotes no passage that just one other post wrote")
    for reply in ["#3", "#4"] {
      expect saved("report.txt").contains("{reply} quotes nothing")
    }
  })
}

test "a quote goes on below the parent's own dated attribution" with scenarios {
  with_cases(["quoted-attribution"], () => {
    expect run_case("quoted-attribution")
      == printed("3 messages in 1 thread, 0 duplicates merged, 0 skipped.")
    expect saved("report.txt").contains("#2 probably replies to #1: 28 of its 28 quoted words")
    expect saved("report.txt").contains("#3 probably replies to #2: 17 of its 17 quoted words")
  })
}

test "a Korean post with a footer reads the same as its copy in UTF-8" with scenarios {
  with_cases(["korean"], () => {
    expect run_case("korean") == printed("1 message in 1 thread, 1 duplicate merged, 0 skipped.")
    expect saved("threads.txt").contains("| 꿀벌\n| 꿀\n| Café list\n")
  })
}

test "a loop is cut, and only a quote chooses among posts that share an ID" with scenarios {
  with_cases(["loop-and-shared-id"], () => {
    expect run_case("loop-and-shared-id")
      == printed("7 messages in 4 threads, 0 duplicates merged, 0 skipped.")
    expect saved("report.txt").contains("so #1 no longer follows #3")
    expect saved("report.txt").contains("#6 probably replies to #4")
    expect saved("report.txt").contains("G1 stands for <same@x>, which could be any of #4, #5")
  })
}

test "a reply is guessed after exactly 90 days, and not a second later" with scenarios {
  with_cases(["ninety-days"], () => {
    expect run_case("ninety-days")
      == printed("3 messages in 2 threads, 0 duplicates merged, 0 skipped.")
    expect saved("report.txt").contains("#2 probably replies to #1")
    expect saved("report.txt").contains("#3 quotes #1, but the dates don't fit")
  })
}

// Each file's name, and then what it holds.
fn whole_site() -> Text {
  io.list_names("out/site").map(name => "{name}\n{site_file(name)}").join("")
}

test "the site has a page for each thread and each year, and an index" with scenarios {
  with_cases(["site-years"], () => {
    expect publish("site-years") == printed(
      "3 messages in 2 threads, 0 duplicates merged, 0 skipped.",
      "Wrote 5 pages, and hid 0 addresses in the text.",
    )
    expect io.list_names("out/site").filter(name => not name.starts_with("thread-"))
      == ["index.html", "year-2004.html", "year-2005.html"]
  })
}

test "addresses are counted in the text of shown messages, and hidden everywhere" with scenarios {
  with_cases(["site-addresses"], () => {
    expect publish("site-addresses") == printed(
      "1 message in 1 thread, 1 duplicate merged, 0 skipped.",
      "Wrote 3 pages, and hid 4 addresses in the text.",
    )
    expect whole_site().contains("<h1>Ask cy@…</h1>") and not whole_site().contains("x.org")
    expect whole_site().contains("Jars are 3@1.50 from root@localhost or @home.")
  })
}

test "after at, only a sender's address is hidden" with scenarios {
  with_cases(["site-pipermail"], () => {
    expect publish("site-pipermail") == printed(
      "2 messages in 2 threads, 0 duplicates merged, 0 skipped.",
      "Wrote 4 pages, and hid 1 address in the text.",
    )
    expect whole_site().contains("Look at x.org for plans, or ask dev at y.org.")
    expect whole_site().contains("[mailto:Ann at …]") and whole_site().contains("ann at … (Ann)")
  })
}

test "each address in From is hidden, and joins no strangers" with scenarios {
  with_cases(["two-addresses"], () => {
    expect publish("two-addresses") == printed(
      "5 messages in 5 threads, 0 duplicates merged, 0 skipped.",
      "Wrote 7 pages, and hid 3 addresses in the text.",
    )
    expect not whole_site().contains("x.org") and not whole_site().contains("y.org")
  })
}

test "a sender is known in any spelling, and another address is a gap" with scenarios {
  with_cases(["sender-spellings"], () => {
    expect publish("sender-spellings") == printed(
      "11 messages in 10 threads, 0 duplicates merged, 0 skipped.",
      "Wrote 12 pages, and hid 3 addresses in the text.",
    )
    expect whole_site().contains("Ask ann at …, bo at … or cy at …, but not joann at x.org.")
    expect saved("report.txt").contains("Gaps (1)\n  G1 stands for <dev@w.org>")
  })
}

test "threads with one title, one ID or one text have a page each" with scenarios {
  with_cases(["site-alike"], () => {
    expect publish("site-alike") == printed(
      "4 messages in 4 threads, 0 duplicates merged, 0 skipped.",
      "Wrote 6 pages, and hid 0 addresses in the text.",
    )
    expect io.list_names("out/site").size == 6
  })
}

test "a script tag is shown as typed" with scenarios {
  with_cases(["site-smoker"], () => {
    expect publish("site-smoker") == printed(
      "4 messages in 2 threads, 0 duplicates merged, 0 skipped.",
      "Wrote 4 pages, and hid 0 addresses in the text.",
    )
    expect whole_site().contains("&lt;script&gt;alert(1)&lt;/script&gt; &amp;amp; more")
  })
}

fn listing_pages() -> List<Text> {
  io.list_names("out/site").filter(name => name.starts_with("year-") or name == "undated.html")
}

test "a message with no Date is dated by its envelope, and marked" with scenarios {
  with_cases(["envelope-no-date"], () => {
    expect publish("envelope-no-date") == printed(
      "2 messages in 2 threads, 0 duplicates merged, 0 skipped.",
      "Wrote 4 pages, and hid 0 addresses in the text.",
    )
    expect saved("threads.txt").contains("#1 Bo <bo@y.org>, 2004-03-01 10:00 UTC (on arrival)\n")
    expect whole_site().count("2004-03-01 10:00 UTC (on arrival)") == 2
  })
}

test "an envelope's zone may be before or after its year" with scenarios {
  with_cases(["envelope-zones"], () => {
    expect publish("envelope-zones") == printed(
      "3 messages in 3 threads, 0 duplicates merged, 0 skipped.",
      "Wrote 5 pages, and hid 0 addresses in the text.",
    )
    expect site_file("year-2004.html").count("2004-01-01 04:30 UTC (on arrival)") == 2
  })
}

test "a Date that can be read is kept, whatever the envelope says" with scenarios {
  with_cases(["envelope-outranked"], () => {
    expect publish("envelope-outranked") == printed(
      "2 messages in 2 threads, 0 duplicates merged, 0 skipped.",
      "Wrote 5 pages, and hid 0 addresses in the text.",
    )
    expect site_file("year-2003.html").contains("2003-11-01 10:00 UTC · ")
    expect not whole_site().contains("arrival")
  })
}

test "with no usable envelope, a message stays undated" with scenarios {
  with_cases(["envelope-unusable"], () => {
    expect publish("envelope-unusable") == printed(
      "4 messages in 4 threads, 0 duplicates merged, 0 skipped.",
      "Wrote 6 pages, and hid 0 addresses in the text.",
    )
    expect listing_pages() == ["undated.html"] and not whole_site().contains("arrival")
  })
}

test "an envelope's date gives a thread its year" with scenarios {
  with_cases(["envelope-year"], () => {
    expect publish("envelope-year") == printed(
      "3 messages in 2 threads, 0 duplicates merged, 0 skipped.",
      "Wrote 5 pages, and hid 0 addresses in the text.",
    )
    expect listing_pages() == ["year-2003.html", "year-2004.html"]
  })
}

test "a post keeps its link when an older one with the same words turns up" with scenarios {
  with_cases(["reminder", "reminders"], () => {
    expect publish("reminder").exit_code == 0
    listed = site_file("year-2004.html")
    expect publish("reminders") == printed(
      "2 messages in 2 threads, 0 duplicates merged, 0 skipped.",
      "Wrote 5 pages, and hid 0 addresses in the text.",
    )
    expect site_file("year-2004.html") == listed
  })
}

test "an archive with no mail still has an index" with scenarios {
  with_cases(["site-no-mail"], () => {
    lines = printed(
      "0 messages in 0 threads, 0 duplicates merged, 1 skipped.",
      "Wrote 1 page, and hid 0 addresses in the text.",
    )
    expect publish("site-no-mail") == CommandResult { ..lines, exit_code: 1 }
  })
}

test "if site is a file, nothing is written" with scenarios {
  refusal = "mend-threads: out/site has to be a folder, and not a file or a link\n"
  with_cases(["site-no-smoker"], () => {
    scenarios.write_file("out/site", "My notes.\n")
    expect publish("site-no-smoker") == CommandResult { exit_code: 2, stderr: refusal }
    expect io.list_names("out") == ["site"] and read_file("out/site") == "My notes.\n"
    expect run_case("site-no-smoker").exit_code == 0
  })
}

test "without the option, the site is neither made nor touched" with scenarios {
  with_cases(["site-smoker", "site-years"], () => {
    expect run_case("site-smoker").exit_code == 0
    expect io.list_names("out") == ["report.txt", "threads.txt"]

    texts = (read_file("out/threads.txt"), read_file("out/report.txt"))
    expect publish("site-smoker").exit_code == 0
    expect (read_file("out/threads.txt"), read_file("out/report.txt")) == texts

    published = whole_site()
    expect run_case("site-years").exit_code == 0 and whole_site() == published
  })
}

test "running again removes the pages that aren't written again" with scenarios {
  first = each("site-smoker", "site-alike", "site-years", "envelope-unusable")
  with_cases([first, "site-no-smoker"], () => {
    expect publish(first).exit_code == 0
    expect publish("site-no-smoker") == printed(
      "2 messages in 1 thread, 0 duplicates merged, 0 skipped.",
      "Wrote 3 pages, and hid 0 addresses in the text.",
    )
    expect io.list_names("out/site").size == 3 and not whole_site().lower_ascii().contains("smoker")
  })
}

test "the owner's files stay, even if they look like pages" with scenarios {
  with_cases(["site-years", "site-no-smoker"], () => {
    expect publish("site-years").exit_code == 0
    page = site_file("year-2005.html")
    kept: List<(Text, Text)> = [
      ("robots.txt", "User-agent: *"),
      ("year-1999.html", "The tapes were lost."),
      ("thread-0123456789abcdef0123.html", "Mine."),
      ("year-2005-copy.html", page),
      ("404.html", page),
      ("undated.html/year-2005.html", page),
    ]
    for (name, text) in kept { scenarios.write_file("out/site/{name}", text) }

    expect publish("site-no-smoker").exit_code == 0 and read_file("out/site/year-2005.html") is none
    for (name, text) in kept { expect site_file(name) == text }
  })
}

test "an old page that can't be removed is reported" with scenarios {
  with_cases(["site-years", "site-no-smoker"], () => {
    expect publish("site-years").exit_code == 0
    scenarios.main_host().edit_disk(disk => disk.denied = ["out/site/year-2005.html"])
    ran = publish("site-no-smoker")
    expect ran.exit_code == 3 and ran.stdout == "" and ran.stderr.contains("year-2005.html")
  })
}

test "a run that's interrupted leaves nothing that the next doesn't clear" with scenarios {
  set_time_limit(120s)
  with_cases(["site-years", "site-no-smoker"], () => {
    expect publish("site-no-smoker").exit_code == 0
    expected = whole_site()
    simulate(() => { _ = publish("site-years") })
    expect publish("site-no-smoker").exit_code == 0
    expect whole_site() == expected
  })
}
