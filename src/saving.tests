import file_details
import system { FakeDisk }

with Fs, Disk, FileInfo, FileControl = FakeDisk.new()

fn sheet(title: Str, page_count: Size) -> List<Page> {
  List.filled_by(page_count, at => Page {
    worksheet: "{title}: questions {at + 1}",
    key: "{title}: answers {at + 1}",
  })
}

// Every file in the folder, with its contents.
fn files() -> Map<Text, Text> {
  Map.of(io.list_names("week"), name => (name, io.read_text("week/{name}")))
}

// What a folder has when it holds just these pages.
fn files_of(pages: [Page]) -> Map<Text, Text> {
  var wanted = Map<Text, Text>()
  for at, page in pages {
    ending = if at == 0 { ".svg" } else { "-page-{at + 1}.svg" }
    wanted["worksheet{ending}"] = page.worksheet
    wanted["key{ending}"] = page.key
  }

  wanted
}

test "a save leaves just the new pages, however many there were before" {
  save("week", sheet("old", each(1, 2, 11)))
  fresh = sheet("new", each(1, 2, 11))
  save("week", fresh)
  expect files() == files_of(fresh)
}

test "later pages are removed even if those before them are missing" {
  Fs.files["week/key-page-7.svg"] = []
  Fs.files["week/worksheet-page-40.svg"] = []
  save("week", sheet("new", 1))
  expect files() == files_of(sheet("new", 1))
}

test "files with other names are left alone" {
  name = each(
    "worksheet-2.svg",
    "worksheet-page-1.svg",
    "worksheet-page-0.svg",
    "worksheet-page-02.svg",
    "worksheet-page-+2.svg",
    "key-page--2.svg",
    "key-page-.svg",
    "key-page-2",
    "key-page-2.svg.bak",
    "my-key-page-2.svg",
    "2.svg",
    "key.svg.draft",
    ".letter.draft",
  )
  io.make_folders("week")
  io.save("week/{name}", "mine")
  save("week", sheet("new", 2))
  expect files().get(name) == "mine" and files().size == 5
}

test "if there's no room for the last of hundreds of pages, all of the old ones stay" {
  save("week", sheet("old", 3))
  var fresh = sheet("new", 210)
  fresh[209].key = "x".repeat(100_000)
  Fs.free_bytes = 90_000
  expect save("week", fresh) fails io.Error { reason: :full, .. }
  expect files() == files_of(sheet("old", 3))
}

test "a page that's read-only, a link or a folder is refused, and nothing changes" {
  save("week", sheet("old", 3))
  name = each("worksheet.svg", "key.svg", "worksheet-page-2.svg", "key-page-3.svg")
  path: Path = "week/{name}"
  match each("read-only", "link", "folder") {
    "read-only" => file_details.chmod(path, 0o444)
    "link" => {
      io.rename(path, "week/elsewhere")
      file_details.make_symlink("elsewhere", path)
    }
    else => {
      io.remove(path)
      io.make_folders(path)
    }
  }

  before = io.list("week")
  expect save("week", sheet("new", 2)) fails io.Error { .. }
  expect io.list("week") == before
}

test "a page that's replaced keeps its permissions" {
  save("week", sheet("old", 2))
  file_details.chmod("week/key-page-2.svg", 0o600)
  save("week", sheet("new", 2))
  expect file_details.metadata("week/key-page-2.svg", follow: false)?.mode == 0o600
}

test "wherever the disk fails or the power is cut, sheets aren't mixed and no key is missing" {
  (old_count, new_count) = each((1, 1), (3, 2), (2, 3))
  (before, wanted) = (files_of(sheet("old", old_count)), files_of(sheet("new", new_count)))
  save("week", sheet("old", old_count))

  step = each(0..last_step + 1)
  loss = each(0..11)
  if loss == 10 { Fs.failing_changes = [step] } else { Disk.power_loss_after = step }
  var is_saved = true
  save("week", sheet("new", new_count)) catch _ { is_saved = false }
  Fs.failing_changes = []
  Disk.restart(loss)

  var left = files()
  left.retain((name, _) => not name.starts_with("."))
  expect [before, wanted].any(whole => left.all((name, text) => whole.get(name) == text))
  expect left.all((name, _) => left.has(name.replace("worksheet", "key")))
  if is_saved { expect left == wanted }
  if step == last_step { expect is_saved }

  // The next save clears up, even if it has fewer pages.
  save("week", sheet("next", 1))
  expect files() == files_of(sheet("next", 1))
}

// Each of those saves has ended before it makes this many changes to the disk.
const last_step = 50
