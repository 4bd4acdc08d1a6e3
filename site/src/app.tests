import test_tabs { css, open_tab, wait }

test "the page paints a reef of water and rock" with test_tabs {
  tab = open_tab("/")
  wait(100ms)
  rock = tab.color_at(css("canvas"), 20.0, 500.0)
  expect rock.a == 255 and rock.r > rock.g
}
