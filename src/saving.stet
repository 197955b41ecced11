// Saves a floor's text and picture, so that the two never show different floors. The claims on what
// may touch files are in main.stet, where they cover the whole program.
import file_changes { PendingFile, SaveOptions, with_uncommitted_file_in }
import io
import system { OpenFile }
import ./floor { Floor }
import ./listing
import ./picture

data NewFile { name: Text, contents: Text }

data Pair { text: NewFile, svg: NewFile }

pub fn save(made: Floor, out: Path) {
  claim if succeeds { save_pair returned _ }
  claim io.Folder.open_to_edit.calls.size <= 1

  pair = Pair {
    text: NewFile { name: "{made.name()}.txt", contents: listing.render(made) },
    svg: NewFile { name: "{made.name()}.svg", contents: picture.render(made) },
  }

  // The save begins here, and stays in this folder even if another takes its name.
  folder = io.Folder.open_to_edit(out)

  // The lock ends when this returns, so a caller that then blocks on its output holds nobody up.
  _lock = wait_for_turn(folder)
  save_pair(folder, pair)
}

// Keeps out other runs, which may be saving the same seed with other options. Returns none on a
// disk that has no locks, where a run that's alone can still save.
fn wait_for_turn(folder: io.Folder) -> io.Lock? {
  folder.lock() catch io.Error { reason: :unsupported, .. } { return none }
}

// Writes both new files in full. Only then does it remove the old picture, replace the text and add
// the new picture, so that wherever this stops, the two never show different floors.
fn save_pair(folder: io.Folder, pair: Pair) {
  // Neither old file is touched until both new ones are written in full.
  claim before io.Folder.remove(_, removed) { removed == pair.svg.name and is_written(pair) }
  claim before PendingFile.commit(_) { is_written(pair) }

  // No file gets its name until it's whole, or after a step has failed.
  claim before PendingFile.commit(pending) {
    write_in_full(pending) returned _
      and io.Folder.remove returned _
      and PendingFile.commit never failed
  }

  claim if succeeds {
    with_uncommitted_file_in(path: pair.text.name) returned _
      and with_uncommitted_file_in(path: pair.svg.name) returned _
      and is_written(pair)
      and after write_in_full(pending) returned _ { PendingFile.commit(pending) returned _ }
  }

  // If either file may not be replaced, this fails before either is touched.
  Pair { text, svg } = pair
  options = SaveOptions { mode: 0o666 }
  with_uncommitted_file_in(folder, svg.name, options, new_svg => {
    with_uncommitted_file_in(folder, text.name, options, new_text => {
      write_in_full(new_text, text.contents) catch reason { fail folder.error(text.name, reason) }
      write_in_full(new_svg, svg.contents) catch reason { fail folder.error(svg.name, reason) }
      folder.remove(svg.name)
      new_text.commit()
      new_svg.commit()
    })
  })
}

spec fn is_written(pair: Pair) -> Bool {
  write_in_full(contents: pair.text.contents) returned _
    and write_in_full(contents: pair.svg.contents) returned _
}

// This syncs the file too, since some disks only say then that they're full.
fn write_in_full(pending: PendingFile, contents: Str) {
  claim before OpenFile.sync(_) { OpenFile.write_at(at: 0, data: contents) returned _ }
  claim if succeeds { OpenFile.sync returned _ }
  claim never uses files except [OpenFile.write_at, OpenFile.sync]

  pending.file.write_at(0, contents)
  pending.file.sync()
}
