// Ways for page tests to read back what's drawn.
import csv
import test_tabs { BrowserTab, css }

// The readings that one of a chart's stepped outlines shows.
pub fn plotted(tab: BrowserTab, selector: Str) -> List<Int> {
  path = tab.attribute(css(selector), "d") else panic("it isn't a path")
  steps = path.split('V').list()[1..=96]
  for quarter, step in steps { expect step.cut('H').1 == "{quarter + 1}" }
  steps.map(step => -(step.cut('H').0.to_int() else panic("a step has no height")))
}

pub fn figure(tab: BrowserTab, id: Str) -> List<Text> { tab.texts(css("#{id} > *")) }

// The changes in revenue, in the cost of power, in the cost of the peak and in the margin.
pub fn margin_parts(tab: BrowserTab) -> List<Text> { tab.texts(css("#margin-parts dd")) }

// The initial of each hour's band, as the clock colors it.
pub fn bands(tab: BrowserTab) -> Text {
  classes = List.filled_by(
    24,
    hour => tab.attribute(css("#clock > .hour:nth-of-type({hour + 1})"), "class") else "",
  )
  classes.map(names => (names.cut_text("band-").1 else "?").first_bytes(1)).join("")
}

pub fn headline(tab: BrowserTab) -> Text { tab.texts(css("#verdict"))[0] }

// What a row of the comparison shows.
pub data Row {
  name: Text,
  terms: Text,
  peak: Text,
  peak_note: Text,
  revenue: Text,
  revenue_percent: Text,
  margin: Text,
  retirees: GroupCell,
  families: GroupCell,
  night_workers: GroupCell,
}

pub data GroupCell { average: Text, savers: Text }

// The comparison's rows, from the top. This is the one place that knows the order of their cells.
pub fn rows(tab: BrowserTab) -> List<Row> {
  tab.texts(css("#comparison .pair > *")).chunks(13).map(cells => {
    [name, terms, peak, peak_note, revenue, revenue_percent, margin, ..] =
      cells else panic("a row is cut short")
    [retirees, families, night_workers] = cells[7..].chunks(2)
        .map(pair => GroupCell { average: pair[0], savers: pair[1] })[..]
      else panic("a row is cut short")
    Row {
      name,
      terms,
      peak,
      peak_note,
      revenue,
      revenue_percent,
      margin,
      retirees,
      families,
      night_workers,
    }
  })
}

pub fn row_names(tab: BrowserTab) -> List<Text> { rows(tab).map(shown => shown.name) }

pub fn row(tab: BrowserTab, name: Str) -> Row {
  rows(tab).first_where(shown => shown.name == name) else panic("it has no row")
}

// The row of the tariff that's on the clock.
pub fn open_row(tab: BrowserTab) -> Row {
  row(tab, tab.texts(css("#comparison .is-open .pair > :first-child"))[0])
}

// The comparison as it's downloaded. Each line begins with its tariff's name.
pub data Sheet { headings: List<Text>, lines: List<List<Text>> }

pub fn Sheet.new(text: Str) -> Sheet {
  all = csv.rows(text, ',')
  expect all.all(line => line.size == all[0].size)
  Sheet { headings: all[0], lines: all[1..] }
}

pub fn Sheet.column(self, heading: Str) -> List<Text> {
  place = @headings.find(heading) else panic("there's no such column")
  @lines.map(line => line[place])
}

pub fn Sheet.cell(self, name: Str, heading: Str) -> Text {
  @column(heading)[@column("Tariff").find(name) else panic("it has no line")]
}
