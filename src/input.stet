// Reads the files that the command names.
import io
import system
import ./notation { Invalid, Limit }

pub data BadInput { message: Text }

// What a file holds, and the name that messages give it.
pub data Input<T> { name: Text, contents: T }

// Reads standard input if there's no path.
pub fn read_parsed<T: Owned>(
  path: Path?,
  parse: fn(Str, Limit) -> T fails Invalid,
  limit: Limit,
) -> Input<T> {
  Input { name, contents: text } = read_text(path)
  contents = parse(text, limit) catch e { fail BadInput { message: "{name}: {e.message()}" } }
  Input { name, contents }
}

fn read_text(path: Path?) -> Input<Text> {
  claim if succeeds {
    any io.reader_or_stdin(opened) returned reader {
      opened == path and any io.Reader.read_all(source) returned bytes {
        identical(source, reader) and result.contents == bytes
      }
    }
  }

  // It only refuses what can't be read, or isn't UTF-8.
  claim if fails {
    io.reader_or_stdin failed _
      or io.Reader.read_all failed _
      or any io.Reader.read_all(_) returned bytes { bytes.utf8() is none }
  }

  claim before io.Reader.read_all(_, max_bytes) { max_bytes == system.no_limit }

  reader = io.reader_or_stdin(path) catch e { fail BadInput { message: e.unquoted() } }
  name = copy reader.name
  bytes = reader.read_all() catch e { fail BadInput { message: e.unquoted() } }
  text = bytes.into_text() else fail BadInput { message: "{name}: it isn't UTF-8" }
  Input { name, contents: text }
}
