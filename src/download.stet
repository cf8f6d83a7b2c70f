// How far one download has got.
import ./departure { Departure }
import ./library { Edition }
import ./promise { DownloadId, PassengerId, Promise }

pub type Download { pub readonly id: DownloadId, pub readonly edition: Edition }

pub fn Download.new(id: DownloadId, edition: Edition) -> Download { Download { id, edition } }

pub fn Download.promise(self, passenger: PassengerId, departure: Departure) -> Promise {
  claim result.unsent == @edition.size
  claim result.departure == departure

  Promise { passenger, download: @id, unsent: @edition.size, departure }
}
