// No scene shows what goes wrong otherwise. slow/long_keep_alive.py does, on a real socket.
test "the listener's idle timeout is longer than any keep-alive" {
  expect options.idle_timeout > max_silence(65_535)
}
