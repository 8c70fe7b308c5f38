import test_tabs { css, open_blank_tab, open_tab, wait }

with test_tabs

test "a browser with no GPU is told what it needs" {
  expect open_tab("/").is_visible("This page needs WebGPU.")
}

test "the dunes have lit faces and shaded ones" {
  tab = open_blank_tab()
  tab.add_gpu()
  tab.resize(480, 300)
  tab.visit("/")
  wait(100ms)
  reds = List
    .filled_by(24, k => Int(tab.color_at(css("canvas"), 120.0 + F64(k) * 8.0, 150.0).r))
    .sorted()
  expect reds[23] > reds[0] + 30
}
