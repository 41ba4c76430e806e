import ./helpers/samples { veteran }

test "each row has its own cycle's whorl and scars, when a cycle between two others added none" {
  rows = entries(veteran()).map(entry => "{entry.cycle}. {entry.whorl}, {entry.scars}")
  expect rows == ["3. Added, at 100%, 0", "2. None: ended at 0%, 13", "1. Added, at 84%, 2"]
}
