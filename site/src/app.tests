// The page as a whole. Its other tests are in page_tests/, filed by subject.
import test_tabs { open_tab }
import ./page_tests/helpers { bellies, draw_arrow, let_them_puff, line_up, remark, set_size, title }

with test_tabs

test "the first pond is solved just as README.md shows" {
  tab = open_tab("/")
  expect title(tab) == "1. First Puff" and bellies(tab) == "? 3 ? 3"
  set_size(tab, "Ada", 3)
  set_size(tab, "Cy", 5)
  let_them_puff(tab)
  expect remark(tab)
    == "Ada swelled to 5, and not 3, since nothing was in the way yet. Someone else has to go first, or a size is wrong."
  draw_arrow(tab, "Bo", "Ada")
  expect line_up(tab) == "Bo Ada Cy Dot"
  let_them_puff(tab)
  expect remark(tab) == "Solved! Cy got to 5 wide. Most impressive. I happen to be 7."
}

test "nothing that's done at random breaks the page" {
  set_time_limit(120s)
  open_tab("/").run_random_steps(60)
}
