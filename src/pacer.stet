// Paces the news of a rival's requests, which can be made faster than anyone reads (rule 12).
//
// Slowing that news only once a client is behind would be too late, since a slow reader with a full
// socket looks like one who has stopped.
import rate_limit { Bucket, BucketLimit }

pub const interval = 100ms
const pace = BucketLimit { n: 1, per: interval, burst: 1000 }

pub type RequestPacer { allowance: Bucket, untold: Text? = none }

pub fn RequestPacer.new() -> RequestPacer {
  RequestPacer { allowance: Bucket.full(pace, Clock.monotonic()) }
}

// Keeps the news of a request, in place of any that's still untold.
pub fn RequestPacer.put(edit self, take news: Text) { @untold = news }

pub fn RequestPacer.has_untold(self) -> Bool { @untold is not none }

pub fn RequestPacer.take_if_due(edit self) -> Text? {
  is_due = @has_untold() and @allowance.try_take(pace, Clock.monotonic()) is :allowed
  if is_due { @untold.take() } else { none }
}

pub fn RequestPacer.take_now(edit self) -> Text? { @untold.take() }
