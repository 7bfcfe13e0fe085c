// Indexes a story into a file, without ever losing a writer's work or leaving half of an index.
import cli
import file_changes
import io
import ./formats
import ./indexer { Indexer, Summary }
import ./mistakes { Mistake }
import ./pages
import ./refusals { Refused }
import ./steady
import ./story

pub fn save_index(story_file: cli.File, out: cli.File, max_deltas: Size) -> Summary {
  // The only change to any file is one that's made whole or not at all, and isn't to the story.
  claim never uses files except [files.read, save_output]
  claim before save_output(saved, _) {
    any io.is_same_file(a, b) returned false {
      a.display() == story_file.path().display() and b.display() == saved.path().display()
    }
  }

  // Nor is it to anything but an index.
  claim before save_output(saved, _) {
    any would_lose_work(checked) returned false { checked.display() == saved.path().display() }
  }

  path = story_file.path()
  if io.is_same_file(path, out.path()) {
    fail Refused { message: "the index would overwrite the story" }
  }

  refuse_to_lose_work(out)

  {
    if can_be_read_twice(path) {
      index_in_pieces(path, out, max_deltas)
    } else {
      index_whole(path, out, max_deltas)
    }
  } catch Mistake(mistake) {
    fail refusals.mistake_in(story_file.text(), mistake)
  }
}

fn refuse_to_lose_work(out: cli.File) {
  if would_lose_work(out.path()) {
    fail Refused { message: "{out.text()} isn't an index: remove it first, or choose another name" }
  }
}

// Says whether a path has a file that holds anything but an index. Comparing it with the story's
// path isn't enough, since the story may come from that file through a pipe.
fn would_lose_work(path: Path) -> Bool {
  stat = io.stat(path) else return false
  stat.kind is :file
    and stat.size > 0
    and io.open(path).read_exact(0, formats.signature.size) != formats.signature.bytes
}

// A pipe can't be. Nor, perhaps, can a file of size 0, since that's the size given for one whose
// text is made as it's read, as in /proc. If it's really empty, reading it whole costs nothing.
fn can_be_read_twice(path: Path) -> Bool {
  stat = io.stat(path) else return false
  stat.kind is :file and stat.size > 0
}

// Indexes a story as it's read, so that it's never all in memory.
fn index_in_pieces(path: Path, out: cli.File, max_deltas: Size) -> Summary {
  file = io.open(path)
  save_from(out, max_deltas, (edit indexer, add) => {
    steady.read_in_pieces(file, pages.piece_size, indexer.room(), piece => {
      indexer.add(piece, add)
      indexer.room()
    })
  }) catch io.Error(e) {
    // Reading a story again after it has changed might catch half of a save.
    if e.reason is not :changed { refuse_any_mistake(steady.read_all(path)) }
    fail e
  }
}

fn index_whole(path: Path, out: cli.File, max_deltas: Size) -> Summary {
  source = steady.read_all(path)
  refuse_any_mistake(source)
  save_from(out, max_deltas, (edit indexer, add) => indexer.add(source, add))
}

// A mistake in the story is reported ahead of any trouble with saving its index. The indexer only
// reports one at the end, which a save that fails never gets to, so this parses the story apart.
fn refuse_any_mistake(source: [u8]) { _ = story.parse(source) }

// Saves the index of the story that `read_story` gives to an indexer.
fn save_from(
  out: cli.File,
  max_deltas: Size,
  read_story: fn(edit Indexer, fn([u8]) fails io.Error) fails io.Error,
) -> Summary {
  var summary: Summary? = none
  save_output(out, add => {
    var indexer = Indexer.new(add)
    read_story(edit indexer, add)
    summary = indexer.finish(max_deltas, add).0
  })

  summary else panic("a save that succeeds has been filled")
}

// Saves what `fill` adds, unless the output has come to hold some writing by then.
fn save_output<E>(out: cli.File, fill: fn(fn([u8]) fails io.Error) fails E | io.Error) {
  claim never uses files except [
    files.read,
    io.save_with,
    file_changes.save_by_writer,
    file_changes.Writer.add,
    file_changes.Writer.sync,
  ]
  claim before file_changes.save_by_writer(saved, is_durable, _) {
    is_durable and saved.display() == out.path().display()
  }

  // A save that doesn't test the output again is only for a device, which holds no writing.
  claim before io.save_with(saved, is_durable, _) {
    is_durable
      and saved.display() == out.path().display()
      and any is_device(checked) returned true { checked.display() == saved.display() }
  }

  // `save_by_writer` doesn't take /dev/null.
  if is_device(out.path()) { return io.save_with(out.path(), true, fill) }

  file_changes.save_by_writer(out.path(), (edit writer) => {
    // The disk may take longer than the indexing did, so the last test comes after that too.
    claim if succeeds {
      file_changes.Writer.sync returned _ and after file_changes.Writer.sync returned _ {
        any would_lose_work(checked) returned false { checked.display() == out.path().display() }
      }
    }

    fill(bytes => writer.add(bytes))
    writer.sync()
    refuse_to_lose_work(out)
  })
}

fn is_device(path: Path) -> Bool { io.stat(path)?.kind is some(:char_device) }
