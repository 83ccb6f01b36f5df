// Finds the texts that repeat earlier ones. They may be many and long, so they're hashed and
// compared on all cores. A Map of them would do both on one.

import parallel
import xxh

pub spec fn is_first<T: Exact>(values: [T], i: Int, first: Int) -> Bool {
  0 <= first <= i < values.size
    and values[first] == values[i]
    and every earlier in 0..first { values[earlier] != values[i] }
}

// Returns, for each text, the index of the first that's equal to it.
pub fn firsts(texts: [[u8]]) -> List<u32> {
  claim result.size == texts.size and every i, first in result { is_first(texts, i, first) }

  firsts_by_hash(texts, parallel.map(texts, text => xxh.xxh64(text)))
}

fn firsts_by_hash(texts: [[u8]], hashes: [u64]) -> List<u32> {
  require hashes.size == texts.size
  proved require every j, text in texts {
    every i in 0..j { texts[i] != text or hashes[i] == hashes[j] }
  }

  claim result.size == texts.size and every i, first in result { is_first(texts, i, first) }

  var found = List<u32>(), by_hash = Map<u64, u32>()
  for i, hash in hashes {
    invariant found.size == i
      and every done, first in found { is_first(hashes, done, first) and by_hash.has(hashes[done]) }
    invariant every key, first in by_hash {
      first < i and hashes[first] == key and is_first(hashes, first, first)
    }

    found.push(by_hash.get_or_insert(hash, u32(i)))
  }

  // Anyone can make two texts with the same hash.
  collides = parallel.filled_by(texts.size, i => texts[i] != texts[found[i]])
  var by_text = Map<[u8], u32>()
  for i, text in texts {
    invariant every j, first in found { (collides[j] and j >= i) or is_first(texts, j, first) }
    invariant every done in 0..i { not collides[done] or by_text.has(texts[done]) }
    invariant every key, first in by_text {
      first < i and texts[first] == key and is_first(texts, first, first)
    }

    if collides[i] { found[i] = by_text.get_or_insert(text, u32(i)) }
  }

  found
}

test "each text's first is found, even if hashes collide" (sizes: List<u8>) {
  texts = sizes.map(size => "abcdef".bytes[..size % 7])
  expected = texts.map(text => u32(texts.find(text) else panic("a text is one of them")))
  expect firsts(texts) == expected
  expect firsts_by_hash(texts, texts.map(text => u64(text.size % 2))) == expected
}
