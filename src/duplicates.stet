// Finds the texts that repeat earlier ones. They may be many and long, so they're hashed and
// compared on all cores. A Map of them would do both on one.

import parallel
import xxh

// Returns, for each text, the index of the first that's equal to it.
pub fn firsts(texts: [[u8]]) -> List<u32> {
  firsts_by_hash(texts, parallel.map(texts, text => xxh.xxh64(text)))
}

fn firsts_by_hash(texts: [[u8]], hashes: [u64]) -> List<u32> {
  var found = List<u32>(), by_hash = Map<u64, u32>()
  for i, hash in hashes { found.push(by_hash.get_or_insert(hash, u32(i))) }

  // Anyone can make two texts with the same hash.
  collides = parallel.filled_by(texts.size, i => texts[i] != texts[found[i]])
  var by_text = Map<[u8], u32>()
  for i, text in texts {
    if collides[i] { found[i] = by_text.get_or_insert(text, u32(i)) }
  }

  found
}

test "each text's first is found, even if hashes collide" (sizes: List<u8>) {
  texts = sizes.map(size => "abcdef".bytes[..size % 7])
  expected = texts.map(text => u32(texts.find(text) else panic("a text is one of them")))
  expect firsts(texts) == expected
  expect firsts_by_hash(texts, texts.map(text => u64(text.size % 2))) == expected
}
