import test_tabs { BrowserTab, css }
import ../helpers { begin_paused, change_baffle, figures, open_page, take_steps }
import ../rules/catalog
import ../rules/job { Job }

with test_tabs

test "the herring's almanac has every kind of panel, and each span is as wide as its years" {
  tab = open_page()
  tab.click("The Herring")
  expect tab.texts(css(".almanac li")) == [
    "Sheltered 0–27 28–99",
    "Open 0–27 28–63 64–99",
    "Gutter 0–51 52–75 76–99",
    "Torrent 0–63 64–81 82–99",
  ]
  expect tab.texts(css(".almanac .brown")) == ["0–27", "28–63", "52–75", "64–81"]
  expect ["green", "brown", "bright"].map(
    shade => tab.attribute(css(".almanac li:last-child .{shade}"), "style") else ""
  ) == ["width: 64%;", "width: 18%;", "width: 18%;"]
}

test "in year 64, the heart's almanac says bright for an open panel, and bright it is" {
  set_time_limit(180s)
  tab = open_page()
  tab.click("The Heart")
  begin_paused(tab)
  take_steps(tab, 154)
  tab.press("space")
  expect figures(tab)[0] == "64"
  expect tab.is_visible("Oh dear. That will be bright, not brown.")
  expect tab.texts(css(".almanac li"))[1] == "Open 0–27 28–63 64–99"
}

// For each year, the shades whose printed spans have it, in the row for this much water.
fn printed_shades(tab: BrowserTab, water: Water) -> List<List<Shade>> {
  row = tab.texts(css(".exposure")).find(words.exposure(water)) else return []
  var years = List.filled(100, List<Shade>())
  for shade in Shade.all {
    for span in tab.texts(css(".almanac li:nth-child({row + 1}) .{shade.name}")) {
      ends = span.split_text("–").list().filter_map(end => end.to_int())
      expect ends.size == 2 and ends[1] <= 99
      for year in ends[0]..=ends[1] { years[year].push(shade) }
    }
  }

  years
}

test "each year is printed once a row, in the color that a sheet comes to at any stop in it" {
  set_time_limit(180s)
  request = catalog.requests[each(0..catalog.requests.size)]
  tab = open_page()
  tab.click(request.title)
  for panel, turn in request.commission.roof.baffles {
    if turn == :straight { continue }
    roof = request.commission.roof
    (row, column) = (panel / roof.columns + 1, panel % roof.columns + 1)
    button = if turn == :left { "Left" } else { "Right" }
    change_baffle(tab, (roof.columns, roof.rows), row, column, button)
  }

  rows = List.filled_by(4, water => printed_shades(tab, water))
  expect rows.all(years => years.all(shades => shades.size == 1))

  var job = Job(request.commission)
  while not job.is_over() {
    if job.stop().place.panel is some(panel) {
      var pressed = copy job
      _ = pressed.replace()
      expect rows[job.panels[panel].water][job.today() / 365] == [pressed.forecast()[panel]]
    }

    job.walk_on()
  }
}
