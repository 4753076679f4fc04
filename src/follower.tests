import system { FakeDisk }

with Fs, Disk, FileInfo, FileControl = FakeDisk.new()

fn write(text: Str) { Fs.files["log"] = copy text.bytes }

fn lines(texts: [Str]) -> News { :lines(texts.map(text => copy text.bytes)) }

test "half a line waits for the rest" {
  var follower = Follower.new("log")
  write("one\ntw")
  expect follower.poll() == lines(["one"])
  expect follower.poll() == lines([]) and not follower.is_behind
  write("one\ntwo\n")
  expect follower.poll() == lines(["two"])
}

test "each line comes once, however the file is cut into chunks" {
  texts = ["one", "", "x".repeat(2500), "two"]
  write(texts.join("\n") + "\n")
  max_bytes = each(7, 1024, 1025, 9000)
  var follower = Follower.new("log"), read_lines = List<List<u8>>()
  while follower.is_behind {
    :lines(more) = follower.poll(max_bytes) else panic("the file wasn't replaced")
    read_lines.append(more)
  }

  expect read_lines == texts.map(text => copy text.bytes)
}

test "a file that's cut short or rewritten is read from its start" {
  middle = "x".repeat(3000)
  var follower = Follower.new("log")
  write("a{middle}z\n")
  _ = follower.poll()
  line: Text = each("a", "b{middle}z", "a{middle}yy")
  write("{line}\n")
  expect follower.poll() == :replaced
  expect follower.poll() == lines([line])
}

test "a file that's removed is followed again once it's back" {
  var follower = Follower.new("log")
  write("one\n")
  _ = follower.poll()
  io.rename("log", "log.1")
  expect follower.poll() fails io.Error { reason: :missing, .. }
  io.save("log", "one\ntwo\n")
  expect follower.poll() == :replaced
  expect follower.poll() == lines(["one", "two"])
}

test "a folder can't be followed" {
  io.make_folders("logs")
  var follower = Follower.new("logs")
  expect follower.poll() fails io.Error { reason: :is_folder, .. }
}
