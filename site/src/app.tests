// Tests of the page as a whole. Each subject has its own file, and testing/ has what they share.
import test_tabs
import ./testing/player { open_garden }

with test_tabs

test "pressing things at random breaks nothing" {
  set_time_limit(5m)
  tab = open_garden(size: :picture)
  tab.set_frame_rate(2)
  tab.run_random_steps(40)
}
