// The help, when it lies over the trees.
import ./keyboard { page_down }
import ./student { frame_after, screen_after }

test "the help fits a standard screen, and any key closes it" {
  screen = screen_after("t?")
  expect screen.contains("add, find or remove keys") and screen.contains("a search or a removal")
  expect screen_after("t?x") == screen_after("t")
}

test "the help scrolls on a short screen" {
  expect not frame_after("?", (80, 16)).text().contains("a search or a removal")
  expect frame_after("?{page_down}", (80, 16)).text().contains("a search or a removal")
}
