// The page before there's a game. The tests that play one are in page_tests/, by subject.
import test_tabs { open_tab }

with test_tabs

test "a browser with no GPU is told so" {
  expect open_tab("/").is_visible("This page needs WebGPU.")
}
