// A learner's folder, and all that's done to the files in it.
import io
import ./deck { Deck }
import ./progress_file { Saved }
import ./refusal { refusal }

fn progress_path(folder: Path) -> Path { "{folder}/progress.json" }

// A save replaces the whole file at once, so a reader needs no lock.
pub fn read_progress(deck: Deck, folder: Path) -> Saved {
  path = progress_path(folder)
  source = io.read(path)
  progress_file.parse(deck, source) catch e { fail refusal("{path.display()}: {e.reason}") }
}
