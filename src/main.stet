// mend-threads ARCHIVES OUT [--site]
//
// Reads the mail in the folder ARCHIVES, and writes threads.txt and report.txt to the folder OUT.
// With --site, it also writes web pages to OUT/site.
import cli
import grants
import io
import system
import ./mailboxes { Caps }
import ./mend { Mended }
import ./report_file
import ./site { Site }
import ./site_folder
import ./threads_file

// Rebuilds the conversations in a folder of mailing list archives.
data Options {
  archives: cli.File,  // the folder to read, which is never changed
  out: cli.File,       // a separate folder for the results
  site: Bool,          // also write the threads as web pages, in OUT/site
}

Options is cli.Cli { archives as "ARCHIVES", out as "OUT" }

// The program writes nothing but its two files and the site, and only once it has found that the
// folder they go in is apart from the archives. Python is only ever granted a folder to read.
claim never uses files except [
  are_apart,
  save,
  site_folder.is_blocked,
  site_folder.publish,
  grants.readable,
  mailboxes.read_all,
]

type Failure = overlapping_folders | blocked_site | read_failed(Text) | write_failed(Text)

fn are_apart(archives: Path, out: Path) -> Bool {
  claim never uses files except [io.is_within]
  claim if succeeds and result {
    io.is_within(out, archives) returned false and io.is_within(archives, out) returned false
  }

  not io.is_within(out, archives) and not io.is_within(archives, out)
}

fn save(mended: Mended, caps: Caps, out: Path) {
  claim never uses files except [io.make_folders, io.save_with]
  claim if succeeds {
    threads_file.write returned _ and report_file.write returned _
  }

  io.make_folders(out)
  io.save_with("{out}/threads.txt", add => threads_file.write(mended.threads, add))
  io.save_with("{out}/report.txt", add => report_file.write(mended, caps, add))
}

// Returns the exit code, which is 1 if anything was skipped.
fn run(options: Options) -> u8 {
  claim before save(_, _, out) { are_apart(options.archives.path(), out) returned true }

  // The site is only touched if it's asked for. If its name is taken, nothing at all is written.
  claim before save(_, _, out) {
    if options.site { site_folder.is_blocked(out) returned false }
  }

  claim before site_folder.publish(_, out) {
    options.site
      and are_apart(options.archives.path(), out) returned true
      and site_folder.is_blocked(out) returned false
  }

  // What's saved accounts for all that was read, under the caps that README.md gives.
  claim before save(mended, caps, _) {
    caps == Caps { message: 16 << 20, header: 64 << 10, text: 1 << 20 }
      and any mailboxes.read_all(_, given) returned entries {
        given == caps and mend.is_complete(mended, entries, caps)
      }
  }

  claim before mailboxes.read_all(folder, _) {
    identical(folder, grants.readable(options.archives.path()))
  }

  claim if succeeds { save returned _ }
  claim if succeeds and options.site { site_folder.publish returned _ }

  is_safe = are_apart(options.archives.path(), options.out.path()) catch e {
    fail Failure.read_failed("{e}")
  }

  if not is_safe { fail Failure.overlapping_folders }

  if options.site {
    is_blocked = site_folder.is_blocked(options.out.path()) catch e {
      fail Failure.write_failed("{e}")
    }

    if is_blocked { fail Failure.blocked_site }
  }

  caps = Caps {}
  entries = mailboxes.read_all(grants.readable(options.archives.path()), caps) catch e {
    fail Failure.read_failed("can't read the archives: {e}")
  }

  mended = mend.mend(entries, caps)
  save(mended, caps, options.out.path()) catch e { fail Failure.write_failed("{e}") }
  var summary = report_file.summary(mended)
  if options.site {
    site = Site(mended.threads)
    site_folder.publish(site, options.out.path()) catch e { fail Failure.write_failed("{e}") }
    summary.add("\n{site.summary()}")
  }

  Console.print(summary)
  if mended.skipped.is_empty() { 0 } else { 1 }
}

fn report_error(exit_code: u8, message: Str) -> u8 {
  io.report(exit_code, "mend-threads: {system.unquoted_line(message)}")
}

fn main() -> u8 {
  options = cli.read<Options>("mend-threads") catch e { return cli.report(e) }
  run(options) catch failure {
    match failure {
      :overlapping_folders => report_error(2, "neither ARCHIVES nor OUT may be inside the other")
      :blocked_site => report_error(
        2,
        "{options.out.path().display()}/site has to be a folder, and not a file or a link",
      )
      :read_failed(message) => report_error(2, message)
      :write_failed(message) => report_error(3, message)
    }
  }
}
