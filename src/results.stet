// The folder that a run's results go in. Nothing else in the program writes a file.
import io
import ./excerpts { Excerpt, by_file, incident_name }
import ./pages { Pages }
import ./record { Cycle }
import ./verdicts { VerdictLine, carries_on, is_unbroken, verdicts_text }

pub type Results {
  folder: io.Folder,
  verdicts: io.File,
  messages: io.File,
  stdout_failure: io.Error? = none,
  // Every line that has been sent to verdicts.txt. After a failed write, nothing more is sent.
  pub readonly lines: ProofOnly<List<VerdictLine>> = proof_only([]),
}
  claim is_unbroken(@lines)

pub spec fn Results.last_cycle(self) -> Cycle? { @lines.last()?.last }

// The folder has to be empty, so that no earlier evidence is lost, and no cycle in it gets a second
// verdict. If two runs start at once, only one can create the first file.
pub fn Results.create(path: Path) -> Results {
  claim before io.Folder.create_new(_, _, _) {
    last io.Folder.list_names returned names and names.is_empty()
  }

  claim after io.Folder.create_new(_, _, _) returned _ { fails or io.Folder.sync returned _ }

  folder = io.Folder.open_or_create(path)
  if not folder.list_names().is_empty() { fail io.error(path, :not_empty) }
  verdicts = folder.create_new("verdicts.txt", none)
  messages = folder.create_new("events.txt", none)
  folder.sync()
  Results { folder, verdicts, messages }
}

// The evidence is synced first, so that even after a power cut no verdict is without it.
pub fn Results.write(edit self, pages: Pages) {
  proved require carries_on(
    pages.verdicts,
    @last_cycle(),
    pages.verdicts.last()?.last else @last_cycle(),
  )
  claim identical(@lines, old @lines + pages.verdicts)

  // The lines are written once, and nothing else goes in their file.
  claim before io.File.add(file, bytes) {
    if not pages.verdicts.is_empty() and io.File.add.calls.size == 0 {
      file.name == (old self).verdicts.name and bytes == verdicts_text(pages.verdicts)
    } else {
      file.name == (old self).messages.name and bytes == pages.messages
    }
  }

  claim if succeeds and not pages.verdicts.is_empty() { io.File.add returned _ }

  // All of the evidence is saved, and before any verdict.
  claim before io.File.add(_, _) {
    every excerpt in pages.evidence { has_saved(excerpt) }
  }

  claim if succeeds {
    every excerpt in pages.evidence { has_saved(excerpt) }
  }

  @lines = proof_only(@lines + pages.verdicts)
  files = by_file(pages.evidence)
  for first, text in files {
    invariant every excerpt in pages.evidence { _rest.has(excerpt.incident) or has_saved(excerpt) }

    @folder.append_lines(incident_name(first), text)
  }

  if not pages.verdicts.is_empty() { @verdicts.add(verdicts_text(pages.verdicts)) }
  if pages.fields is some(text) { @folder.save("fields.txt", text) }
  if not pages.messages.is_empty() {
    @messages.add(pages.messages)
    @print(pages.messages)
  }
}

spec fn has_saved(excerpt: Excerpt) -> Bool {
  any io.Folder.append_lines(_, name, text) returned _ {
    name == incident_name(excerpt.incident) and text.contains(excerpt.text)
  }
}

// The files still get finished if this fails, as it does when Ctrl-C ends a `| tee` first.
fn Results.print(edit self, text: Str) {
  if @has_lost_stdout() { return }
  io.write_stdout(text) catch e { @stdout_failure = e }
}

pub fn Results.has_lost_stdout(self) -> Bool { @stdout_failure is not none }

spec fn is_synced(file: io.File) -> Bool {
  any io.File.sync(synced) returned _ { synced.name == file.name }
}

pub fn Results.finish(self) {
  claim if succeeds { is_synced(@verdicts) and is_synced(@messages) }

  @verdicts.sync()
  @messages.sync()
  if @stdout_failure is some(failure) and failure.reason is not :closed { fail failure }
}
