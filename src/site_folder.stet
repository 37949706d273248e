// Keeps the site's pages in OUT/site, beside whatever else its owner has put there.
import file_changes
import io
import ./pages
import ./site { Site, is_page_name }

// Like any new file, and not private, since a web server has to read it.
const readable = file_changes.SaveOptions { mode: 0o666 }

// Whether something other than a folder has the site's name. A link could lead anywhere.
pub fn is_blocked(out: Path) -> Bool {
  claim never uses files except [io.stat_no_follow]

  // If OUT itself is no folder, saving the text files fails and says so.
  found = io.stat_no_follow("{out}/site") catch io.Error { reason: :not_folder, .. } { none }
  found is some(stat) and stat.kind != :folder
}

// An io.Folder follows no link, so one that's left in the site can't lead a save into the archives.
pub fn publish(site: Site, out: Path) {
  claim never uses files except [
    files.read,
    io.Folder.open_to_edit,
    io.Folder.make_folders,
    io.Folder.sync,
    file_changes.remove_temps,
    remove_old_pages,
    file_changes.save_many,
    file_changes.SaveBatch.stage,
  ]

  // No page of this site is removed.
  claim before remove_old_pages(_, current) {
    every page in site.pages() { current.has(site.file_name(page)) }
  }

  results = io.Folder.open_to_edit(out)
  results.make_folders("site")
  folder = results.subfolder("site")

  // These come first, so that a post that was taken out is gone even if the disk then fills up. A
  // run that was killed may have left pages under hidden, temporary names.
  _ = file_changes.remove_temps("{out}/site")
  remove_old_pages(folder, Set.of(site.pages().map(page => site.file_name(page))))
  folder.sync()

  // A batch shares its syncs, and never leaves a torn page that the next run couldn't recognize.
  file_changes.save_many((edit batch) => {
    for page in site.pages() {
      batch.stage(
        folder,
        site.file_name(page),
        readable,
        add => add(pages.render(site, page).text()),
      )
    }
  })
}

fn remove_old_pages(folder: io.Folder, current: Set<Text>) {
  claim never uses files except [files.read, io.Folder.remove]
  claim before io.Folder.remove(_, removed, _) {
    not current.has(removed) and is_page(_, removed) returned true
  }

  for name in folder.list_names() {
    if not current.has(name) and is_page(folder, name) { folder.remove(name, durable: false) }
  }
}

fn is_page(folder: io.Folder, name: Str) -> Bool {
  claim if succeeds and result {
    is_page_name(name) and any io.Folder.read(_, file, _) returned source {
      file == name and source.contains(pages.signature.text())
    }
  }

  is_page_name(name)
    and folder.stat(name)?.kind == :file
    and folder.read(name).contains(pages.signature.text())
}
