import test_tabs { open_tab }

with test_tabs

test "no run of random clicks breaks the page" {
  set_time_limit(2m)
  tab = open_tab(each("/", "/?case=secretary-7"))
  tab.run_random_steps(100)
}
