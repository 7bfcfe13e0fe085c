// Indexes for tests, which have to provide a fake disk.
import io
import ./index { Index }
import ./indexer { Indexer }

// Returns the bytes of a story's index.
pub fn file_of(source: [u8], max_deltas: Size = 64) -> List<u8> {
  var file = List<u8>()
  var indexer = Indexer.new(bytes => file.extend(bytes))
  indexer.add(source, bytes => file.extend(bytes))
  _ = indexer.finish(max_deltas, bytes => file.extend(bytes))
  file
}

pub fn open(file: [u8]) -> Index {
  io.save("index", file, durable: false)
  Index.open(io.open("index"))
}

pub fn index_of(source: [u8], max_deltas: Size = 64) -> Index { open(file_of(source, max_deltas)) }
