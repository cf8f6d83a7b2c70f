// A slow, plain account of what fits on the link, to compare the plan with. It's written from the
// spec, and calls none of the server's code.
import ./departure { Departure }
import ./promise { DownloadId, PassengerId, Promise }

pub type Kilobytes = Int where 1 <= it <= 6
pub type Seconds = Int where 0 <= it <= 16
pub type ShortWalk = Int where 0 <= it <= 3

// The numbers are small, so that ties and exact fits are common. The link carries 1 kB a second.
pub data Request { kilobytes: Kilobytes, boarding: Seconds, walk: ShortWalk }

pub fn Request.departure(self) -> Departure {
  Departure { boarding: @boarding * 1_000, walk_seconds: @walk }
}

pub fn Request.promise(self, id: Int) -> Promise {
  Promise {
    passenger: PassengerId(id),
    download: DownloadId(id),
    unsent: @kilobytes * 1_000,
    departure: @departure(),
  }
}

// Some request has to be able to wait for all the rest. Any that can will do as the last, since
// taking it out of an order only makes the others earlier.
pub fn some_order_fits(requests: [Request]) -> Bool {
  end = requests.sum(request => request.kilobytes)
  last = requests.find_where(request => end + request.walk <= request.boarding)
    else return requests.is_empty()
  some_order_fits(requests[..last] + requests[last + 1..])
}

// Tries every choice of requests to withdraw.
pub fn most_that_fit(requests: [Request], chosen: [Request] = []) -> Int {
  first = requests.first() else return chosen.size
  without = most_that_fit(requests[1..], chosen)
  if not some_order_fits(chosen + [first]) { return without }
  max(without, most_that_fit(requests[1..], chosen + [first]))
}
