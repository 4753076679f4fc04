// Reads the lines of a file as they're written.
import io

// Reading this much at a time keeps the keys working while a long file is loaded.
pub const chunk_size = 4 << 20
const sample_size = 1024

// After `replaced`, lines come from the start of the new file.
pub type News = lines(List<List<u8>>) | replaced

pub type Follower {
  path: Path,
  last_stat: io.Stat? = none,
  offset: Size = 0,
  // The first and last bytes that were read. They give away a file that has been rewritten in place
  // and is already as long as it was.
  head: List<u8> = [],
  tail: List<u8> = [],
  unfinished_line: List<u8> = [],
  pub readonly is_behind: Bool = true,
}
  claim not @unfinished_line.has('\n')

pub fn Follower.new(take path: Path) -> Follower { Follower { path } }

// Returns what has happened since the last call. A call that fails can be tried again.
pub fn Follower.poll(edit self, max_bytes: Size = chunk_size) -> News {
  claim if fails { identical(self, old self) }

  file = io.open(@path)
  stat = file.stat()
  if stat.kind is :folder { fail file.error(:is_folder) }
  if stat.kind is not :file { fail file.error(:not_file) }
  if @is_replaced(file, stat) {
    self = Follower.new(@path)
    return :replaced
  }

  size = min(stat.size - @offset, max_bytes)
  bytes = file.read_exact(@offset, size) else fail file.error(:changed)
  @last_stat = stat
  @offset += size
  @is_behind = @offset < stat.size
  @head.extend(bytes.first_items(sample_size - @head.size))
  @tail = concat([@tail, bytes.last_items(sample_size)]).last_items(sample_size)
  :lines(@finished_lines(bytes))
}

fn Follower.is_replaced(self, file: io.File, stat: io.Stat) -> Bool {
  last_stat = @last_stat else return false
  not stat.is_same_file(last_stat)
    or stat.size < @offset
    or file.read_exact(0, @head.size) != @head
    or file.read_exact(@offset - @tail.size, @tail.size) != @tail
}

fn Follower.finished_lines(edit self, bytes: [u8]) -> List<List<u8>> {
  // Only whole lines are returned, and what follows the last newline is kept for later.
  claim result.flat_map(line => line + ['\n']) + @unfinished_line == old @unfinished_line + bytes
  claim every line in result { not line.has('\n') }

  var lines = List<List<u8>>(), rest = bytes
  loop {
    invariant lines.flat_map(line => line + ['\n']) + @unfinished_line + rest
      == old @unfinished_line + bytes

    (piece, after_newline) = rest.cut('\n')
    @unfinished_line.extend(piece)
    rest = after_newline else return lines
    lines.push(replace(edit @unfinished_line, []))
  }
}
