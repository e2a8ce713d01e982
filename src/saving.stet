// Replaces the pages in a folder with those of a new sheet.
import io
import ./pages { Page }

type Kind = worksheet | key

fn page_name(kind: Kind, number: Int) -> Text {
  if number == 1 { "{kind.name}.svg" } else { "{kind.name}-page-{number}.svg" }
}

// Only the exact spelling counts, so key-page-02.svg and key-page-1.svg are somebody else's files.
fn is_page(name: Str, kind: Kind) -> Bool {
  number = name.trim_prefix("{kind.name}-page-").trim_suffix(".svg").to_int() else 1
  number >= 1 and name == page_name(kind, number)
}

fn draft_name(name: Str) -> Text { ".{name}.draft" }

fn is_draft(name: Str) -> Bool {
  page = name.trim_prefix(".").trim_suffix(".draft")
  name == draft_name(page) and Kind.all.any(kind => is_page(page, kind))
}

pub fn save(path: Path, pages: [Page]) {
  require pages.size > 0

  folder = io.Folder.open_or_create(path)
  _lock = folder.lock()
  remove_drafts(folder)  // A run that was killed may have left some.
  replace_pages(folder, pages) catch e {
    remove_drafts(folder) catch _ {}  // The first failure is the one to report.
    fail e
  }
}

// Several files can't be replaced in one step, so all the new pages are first written out as
// drafts. Then the old sheet is taken down to key.svg, that's replaced, and the new sheet is built
// up from it. Worksheet pages go first and come last, so that none is ever without its key. The
// syncs keep that order through a power cut.
fn replace_pages(folder: io.Folder, pages: [Page]) {
  names = folder.list_names()
  old_worksheet = names.filter(name => is_page(name, :worksheet))
  old_key = names.filter(name => is_page(name, :key))

  // This refuses a page that's read-only, a link or a folder, before anything has changed.
  for name in old_worksheet + old_key { _ = folder.open_to_write(name, create: false) }

  new_worksheet = write_drafts(folder, :worksheet, pages)
  new_key = write_drafts(folder, :key, pages)
  for group in [old_worksheet, old_key.filter(name => name != "key.svg")] {
    for name in group { folder.remove(name, durable: false) }
    folder.sync()
  }

  for group in [new_key[..1], new_key[1..], new_worksheet[..]] {
    for name in group { folder.rename(draft_name(name), name, durable: false) }
    folder.sync()
  }
}

// Returns the names of the pages that now have drafts. A `file_changes.SaveBatch` won't do for
// this, since it puts its files in place as soon as it has 200.
fn write_drafts(folder: io.Folder, kind: Kind, pages: [Page]) -> List<Text> {
  names = List.filled_by(pages.size, at => page_name(kind, at + 1))
  for at, page in pages {
    drawn = match kind {
      :worksheet => page.worksheet
      :key => page.key
    }

    folder.stage(names[at], drawn, at: draft_name(names[at]), durable: false)
  }

  folder.sync_all(names.map(draft_name))
  names
}

fn remove_drafts(folder: io.Folder) {
  for name in folder.list_names().filter(is_draft) { folder.remove(name, durable: false) }
}
