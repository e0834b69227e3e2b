part of window

spec fn is_falling(buckets: [Bucket]) -> Bool {
  every later in 0..buckets.size {
    every earlier in 0..later { buckets[earlier].total > buckets[later].total }
  }
}

// A stream's next bucket, and the stream after that. A claim can't make a call that edits, so it
// calls this, which is none to a proof if the call wouldn't return. Nothing runs it.
fn advanced(stream: Stream) -> (Bucket, Stream)? {
  proved require stream.is_ready()

  var rest = copy stream
  bucket = rest.next_bucket()
  (bucket, rest)
}

// The stream will give these buckets, and then be the same as `end`.
spec fn gives(stream: Stream, buckets: [Bucket], end: Stream) -> Bool {
  first = buckets.first() else return identical(stream, end)
  stream.is_ready()
    and advanced(stream) is some((bucket, rest))
    and bucket == first
    and gives(rest, buckets[1..], end)
}

proof fn gives_one_more(
  stream: Stream,
  buckets: [Bucket],
  middle: Stream,
  last: Bucket,
  end: Stream,
) {
  require gives(stream, buckets, middle) and gives(middle, [last], end)
  claim gives(stream, buckets + [last], end)
  decreases buckets.size

  if buckets.size > 0 and advanced(stream) is some((_, rest)) {
    gives_one_more(rest, buckets[1..], middle, last, end)
  }
}

// The totals fall, so those above a ceiling are the first ones.
proof fn drops_the_first(buckets: [Bucket], dropped: Int, ceiling: Int) {
  require 0 <= dropped <= buckets.size
  require every at, bucket in buckets { (bucket.total > ceiling) == (at < dropped) }
  claim buckets.filter(bucket => bucket.total <= ceiling) == buckets[dropped..]
}
