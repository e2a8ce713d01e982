// Runs the real main on a simulated machine. The tests that do so are in command/, which has a file
// for each subject.
import server/scenarios { main_host, read_file }
import ./page_reader

pub fn with_tool(scene: fn()) { scenarios.run(main, autostart: false, scene) }

// Each page in a folder, by its file's name. Drafts are left out.
pub fn saved_pages(folder: Str) -> Map<Text, Text> {
  var pages = Map<Text, Text>()
  for path in main_host().edit_disk(disk => disk.files.keys()) {
    if path.strip_prefix("{folder}/") is some(name) and name.ends_with(".svg") {
      pages[name] = read_file(path) else panic("not text")
    }
  }

  if pages.is_empty() { panic("nothing was saved") }
  pages
}

pub fn saved_words(path: Str) -> List<Text> {
  page_reader.words_on(read_file(path) else panic("not saved"))
}
