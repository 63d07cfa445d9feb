import system { FakeStdout }

test "two checks narrow four explanations down to the broken belt" {
  var stdout = FakeStdout.new()
  with Console = edit stdout { main() }
  expect stdout.out.utf8_lossy() == """
    Seen: no start + no lights
      cost 4: lights left on
      cost 5: blown fuse + empty tank
      cost 7: broken belt
      cost 9: bad starter + blown fuse
    Check: radio dead? Yes
    Seen: no start + no lights + radio dead
      cost 4: lights left on
      cost 7: broken belt
    Check: belt loose? Yes
    Seen: no start + no lights + radio dead + belt loose
      cost 7: broken belt
    Because
      broken belt -> flat battery
      broken belt -> belt loose
      flat battery -> engine silent
      flat battery -> no lights
      flat battery -> radio dead
      engine silent -> no start

    """
}
