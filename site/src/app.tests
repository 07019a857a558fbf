import test_tabs { css, open_tab, wait }
import ./helpers { acorn, acorn_grid, open_page, painted_roof }

with test_tabs

test "the page opens on the roof as the town hopes to see it" {
  tab = open_tab("/")
  wait(100ms)
  expect painted_roof(tab, acorn_grid) == acorn
}

test "a link opens on its own design" {
  tab = open_page("/?design=heart-012{"2".repeat(50)}1")
  wait(400ms)
  expect tab.is_visible("A Citizen's Design")
  expect painted_roof(tab, (9, 6)) == "o#......." + " .........".repeat(4) + " ........#"
}

test "a broken link says so, and opens on the acorn" {
  tab = open_page("/?design=heart-012")
  expect tab.is_visible("That link doesn't hold a design that the roofer can make.")
  expect tab.texts(css("h2")) == ["The Acorn"]
}
