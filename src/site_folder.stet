// Keeps the site's pages in OUT/site, beside whatever else its owner has put there.
import io
import ./pages
import ./site { Site, is_page_name }

// Whether something other than a folder has the site's name. A link could lead anywhere.
pub fn is_blocked(out: Path) -> Bool {
  // If OUT itself is no folder, saving the text files fails and says so.
  found = io.stat_no_follow("{out}/site") catch io.Error { reason: :not_folder, .. } { none }
  found is some(stat) and stat.kind != :folder
}

// An io.Folder follows no link, so one that's left in the site can't lead a save into the archives.
pub fn publish(site: Site, out: Path) {
  results = io.Folder.open_to_edit(out)
  results.make_folders("site")
  folder = results.subfolder("site")

  // This comes first, so that a post that was taken out is gone even if the disk then fills up.
  remove_old_pages(folder, Set.of(site.pages().map(page => site.file_name(page))))

  // Syncing each of many thousand pages would take far longer than one sync at the end.
  for page in site.pages() {
    folder.save(site.file_name(page), pages.render(site, page).text(), durable: false)
  }

  folder.sync_tree()
}

fn remove_old_pages(folder: io.Folder, current: Set<Text>) {
  for name in folder.list_names() {
    if not current.has(name) and is_page(folder, name) { folder.remove(name, durable: false) }
  }
}

fn is_page(folder: io.Folder, name: Str) -> Bool {
  is_page_name(name)
    and folder.stat(name)?.kind == :file
    and folder.read(name).contains(pages.signature.text())
}
