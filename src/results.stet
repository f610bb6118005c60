// The folder that a run's results go in. Nothing else in the program writes a file.
import io
import ./pages { Pages, incident_name }

pub type Results { folder: Path, verdicts: io.File, messages: io.File }

// The folder has to be empty, so that no earlier evidence is lost, and no cycle in it gets a second
// verdict. If two runs start at once, only one can create the first file.
pub fn Results.create(folder: Path) -> Results {
  io.make_folders(folder)
  if not io.list_names(folder).is_empty() { fail io.error(folder, :not_empty) }
  verdicts = io.create_new("{folder}/verdicts.txt", none)
  messages = io.create_new("{folder}/events.txt", none)
  io.sync(folder)
  Results { folder, verdicts, messages }
}

// The evidence is synced first, so that even after a power cut no verdict is without it.
pub fn Results.write(edit self, pages: Pages) {
  for first, text in pages.evidence { io.append_lines("{@folder}/{incident_name(first)}", text) }
  if not pages.verdicts.is_empty() { @verdicts.add(pages.verdicts) }
  if not pages.messages.is_empty() {
    @messages.add(pages.messages)
    io.write_stdout(pages.messages)
  }
}

pub fn Results.sync(self) {
  @verdicts.sync()
  @messages.sync()
}
