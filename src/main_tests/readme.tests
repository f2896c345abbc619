// Keep this the same as the session in README.md.
import server/scenarios
import ../main { printed, ring, run_session }

test "the README's session" with scenarios {
  output = """
    24 candidates in 4 slots
    4 candidates in 4 slots
    CAT
    .#.
    ...
    1A  CAT  1  CAT
    3A  ...  1  WIN
    1D  C..  1  COW
    2D  T..  1  TEN
    4 candidates in 4 slots
    dead end at 1D: no candidates in 4 slots
    4 candidates in 4 slots
    WIN

    """
  expect run_session(ring, "place 1A cat/show/place 3A gun/undo/show 3A/") == printed(output)
}
