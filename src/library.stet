// The media folder. It has a folder for each title, which has a file for each edition. Nothing is
// cached, so media can be added while the kiosk runs. Other tasks run while a listing waits for
// the disk.
import cores
import file_details
import io
import unix
import ./name { Name }

pub data EditionId { title: Name, name: Name }

pub EditionId is Shown {
  fn text(self) -> Text { "{@title}/{@name}" }
}

// `version` changes when the file does, so that nobody is sent parts of two different files.
pub data Edition { id: EditionId, size: Size, version: Text }

pub data Piece { edition: Edition, offset: Size, size: Size }

pub data Library { folder: Path }

pub fn Library.titles(self) -> List<Name> {
  cores
    .without_blocking(() => io.list(@folder))
    .filter_map(entry => if entry.stat.kind is :folder { Name.of(entry.name) } else { none })
}

// The largest comes first. A title that doesn't exist, or is a link, has none. It fails if the
// media folder itself can't be read.
pub fn Library.editions(self, title: Name) -> List<Edition> { @editions_of_each([title])[0] }

pub fn Library.editions_of_each(self, titles: [Name]) -> List<List<Edition>> {
  cores.without_blocking(() => {
    // Without that folder every title looks missing, and it may come or go during the listing.
    @check_readable()
    editions = titles.map(title => list_editions("{@folder}/{title}", title))
    @check_readable()
    editions
  })
}

fn Library.check_readable(self) { _ = io.open("{@folder}/.") }

fn list_editions(folder: Path, title: Name) -> List<Edition> {
  stat = io.stat_no_follow(folder) else return []
  if stat.kind is not :folder { return [] }
  names = io.list_names(folder) catch io.Error { reason: :missing | :not_folder, .. } { return [] }

  names
    .filter_map(name => edition_of(folder, EditionId { title, name: try Name.of(name) }))
    .sorted_by(edition => -edition.size)
}

fn edition_of(folder: Path, id: EditionId) -> Edition? {
  file = try file_details.metadata("{folder}/{id.name}", follow: false)
  if file.kind is not :file or file.size <= 0 { return none }
  Edition { id, size: file.size, version: version_of(file) }
}

// A copy can be given any time of modification, but only the system sets the time of a change.
fn version_of(file: unix.Metadata) -> Text { "{file.size}-{file.modified}-{file.changed}" }

// Returns none if the file is no longer the one that was promised.
pub fn Library.read(self, piece: Piece) -> List<u8>? {
  // This stays on the core. On another thread, each of its calls would have to wait for all the
  // other busy connections, and a storm of new ones would starve the download.
  file = io.open("{@folder}/{piece.edition.id.title}/{piece.edition.id.name}")
  var bytes = List.filled(piece.size, u8(0))
  size = file.read_at(piece.offset, edit bytes)

  // The version is checked last, so that a change during the read is noticed too.
  version = version_of(file_details.metadata_of(file))
  if size < piece.size or version != piece.edition.version { return none }
  bytes
}
