// A counting sort, which puts items in order of their buckets, and otherwise keeps their order.

const prefetch_distance = 16

// Fills `sorted` with the items, and returns where each bucket starts, and then the total.
// `buckets` has the bucket of each item.
pub inline fn sort<T: Plain + Equal>(
  items: [T],
  buckets: [u32],
  bucket_count: Size,
  edit sorted: [T],
) -> List<u32> {
  require bucket_count <= u32.max_value(), buckets.size == items.size, sorted.size == items.size
  claim are_bounds(result, bucket_count, items.size)

  // No item is lost, or put in the wrong bucket.
  claim every i, bucket in buckets {
    bucket < bucket_count and any k in result[bucket]..result[bucket + 1] { sorted[k] == items[i] }
  }

  // None is made up.
  claim every k, item in sorted {
    any i in 0..items.size {
      items[i] == item and result[buckets[i]] <= k < result[buckets[i] + 1]
    }
  }

  var bounds = List.filled(bucket_count + 1, u32(0))
  for i, bucket in buckets {
    invariant every counted, size in bounds { size == buckets[..i].count_of(u32.wrap(counted)) }
    invariant every done in 0..i { buckets[done] < bucket_count }
    invariant bounds.sum() == i and bounds[bucket_count] == 0

    bounds[..bucket_count][bucket] += 1
  }

  spec sizes = bounds
  add_up(edit bounds)
  spec ends = bounds
  spec starts = range_list(0, bucket_count + 1).map(bucket => sizes[..bucket].sum())
  prove every later in 0..=bucket_count {
    starts[later] + sizes[later] == ends[later]
      and every earlier in 0..later { ends[earlier] <= starts[later] }
  }

  for i, bucket in reverse buckets {
    invariant every filled, bound in bounds {
      bound == starts[filled] + buckets[..i].count_of(u32.wrap(filled))
        and starts[filled] <= bound <= ends[filled]
    }

    invariant every done in i..items.size {
      any k in bounds[buckets[done]]..ends[buckets[done]] { sorted[k] == items[done] }
    }

    invariant every filled in 0..bucket_count {
      every k in bounds[filled]..ends[filled] {
        any done in i..items.size { buckets[done] == filled and items[done] == sorted[k] }
      }
    }

    // Stores that miss the cache would otherwise wait for each other.
    if i >= prefetch_distance { sorted.prefetch(bounds[buckets[i - prefetch_distance]]) }
    sorted[take_place(edit bounds[bucket])] = items[i]
  }

  prove every k in 0..items.size {
    any bucket in 0..bucket_count { bounds[bucket] <= k < bounds[bucket + 1] }
  } by {
    has_part(bounds, bucket_count, k)
  }

  bounds
}

proof fn has_part(bounds: [u32], count: Int, k: Int) {
  require 0 <= count < bounds.size, bounds[0] <= k < bounds[count]
  claim any part in 0..count { bounds[part] <= k < bounds[part + 1] }
}

// Whether `bounds` divides a list of some size into `count` parts.
pub spec fn are_bounds(bounds: [u32], count: Int, size: Int) -> Bool {
  0 <= count
    and bounds.size == count + 1
    and bounds[0] == 0
    and bounds[count] == size
    and every later, end in bounds {
      every earlier in 0..later { bounds[earlier] <= end }
    }
}

// Turns the sizes of some buckets into where each one ends.
pub inline fn add_up(edit sizes: [u32]) {
  claim every bucket, end in sizes { end == (old sizes)[..bucket + 1].sum() }

  var total = u32(0)
  for edit size in sizes {
    total += size
    size = total
  }
}

// A bucket is filled from its end, so once it's full, its bound says where it starts.
pub inline fn take_place(edit bound: u32) -> u32 {
  bound -= 1
  bound
}

test "it's a stable sort" (items: List<u8>) {
  var sorted = List.filled(items.size, u8(0))
  bounds = sort(items, items.map(item => u32(item % 4)), 4, edit sorted)
  expect sorted == items.sorted_by(item => item % 4)
  for bucket, start in bounds { expect start == items.count(item => item % 4 < bucket) }
}
