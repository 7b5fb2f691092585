import json
import random
import test_tabs { BrowserTab, TabStorageArea, css, open_blank_tab, open_tab, wait }
import unicode
import ../driving { downloaded, enter, save_as }
import ../reading { bands, rows }
import ../rules/examples { Named }
import ../rules/tariff { flat }

with test_tabs

fn choices(tab: BrowserTab) -> List<Text> { tab.texts(css(".masthead option")) }

// Opens the page as if an earlier version had saved a tariff under each of these names.
fn open_after_upgrade(names: [Str]) -> BrowserTab {
  saved = names.map(name => Named { name, tariff: flat })
  tab = open_blank_tab()
  tab.store(:local, "tariffs", `{"saved":` + json.encode(saved) + "}")
  tab.visit("/")
  tab
}

test "opening a tariff gives just what was saved, and Undo brings back the unsaved one" {
  tab = open_tab("/")
  tab.type("Break even by adjusting", "Fixed fee")
  expect tab.value("Open a tariff") == ""
  tab.type("Open a tariff", "Solar noon")
  expect bands(tab) == "dddddddddddsssssddppppdd" and tab.value("Fixed fee") == "12.00"
  tab.click("Undo")
  expect tab.value("Fixed fee") == "12.46" and tab.value("Open a tariff") == ""
}

test "a saved tariff keeps the fee that broke even, over a reload" {
  tab = open_tab("/")
  tab.type("Break even by adjusting", "Fixed fee")
  save_as(tab, "  Più equa ")
  tab.type("Open a tariff", "High fee")
  tab.reload()
  tab.type("Open a tariff", "Più equa")
  expect tab.value("Fixed fee") == "12.46"
}

test "saving under the same name warns, and then replaces" {
  tab = open_tab("/")
  save_as(tab, "Più equa")
  enter(tab, "Peak price", "50.5")
  tab.click("Save tariff")
  tab.type("Name", "PIÙ  EQUA")
  tab.click("Replace")
  expect choices(tab).size == 7 and tab.value("Open a tariff") == "PIÙ EQUA"
}

test "a blank name or an example's can't be saved, and a canceled form starts afresh" {
  tab = open_tab("/")
  tab.click("Save tariff")
  enter(tab, "Name", each("  ", "cheap nights"))
  expect tab.is_disabled("Save")
  tab.click("Cancel")
  expect choices(tab).size == 6
  tab.click("Save tariff")
  expect tab.value("Name") == ""
}

test "the dialog says what's kept, or why a name can't be used" {
  tab = open_tab("/")
  tab.click("Save tariff")
  expect tab.is_visible("Its bands, prices and fee are kept in this browser.")
  for (name, reason) in [
    ("solar NOON", "One of the examples has that name."),
    ("unsaved tariff", "That's what the page calls a tariff until it's saved."),
  ] {
    tab.type("Name", name)
    expect tab.is_visible("{reason} Choose another.") and tab.is_disabled("Save")
  }
}

test "two names for one tariff can each be chosen" {
  tab = open_tab("/")
  save_as(tab, "Copy")
  expect tab.value("Open a tariff") == "Copy"
  tab.type("Open a tariff", "Cheap nights")
  expect tab.value("Open a tariff") == "Cheap nights"
}

test "two tabs that are both saving keep each other's tariffs, and their own drafts" {
  (first, second) = (open_tab("/"), open_tab("/"))
  enter(first, "Peak price", "50.5")
  first.click("Save tariff")
  save_as(second, "Second")
  enter(first, "Name", "First")
  expect choices(first)[..2] == ["First", "Second"] and choices(second) == choices(first)
  expect second.value("Peak price") == "36.0"
}

test "a save keeps another tab's tariff, even if this tab hasn't heard of it" {
  tab = open_tab("/")
  other = Named { name: "Other", tariff: flat }
  tab.store(:unsent, "tariffs", `{"saved":[` + json.encode(other) + "]}", is_heard: false)
  save_as(tab, "Mine")
  expect choices(tab)[..3] == ["Mine", "Other", "Cheap nights"]
}

test "the page only says that it has saved when it has" {
  is_full = each(false, true)
  tab = open_tab("/")
  tab.set_storage_full(is_full)
  save_as(tab, "Mine")
  expect tab.screen().contains("Saved, and added") == not is_full
  expect tab.screen().contains("couldn't be saved") == is_full
}

// Each saved tariff's name and terms, as the comparison lists them.
fn listed(tab: BrowserTab) -> List<Text> {
  titles = rows(tab).map(shown => "{shown.name}: {shown.terms}")
  titles[..titles.size - examples.all.size].filter(title => not title.starts_with("Unsaved tariff"))
}

fn delete(tab: BrowserTab, name: Str) {
  tab.press_in("Delete {name}", "enter")
  tab.click("Delete")
}

const notice = "Your changes couldn't be saved on this device."

test "a save, a replacement or a deletion that the browser refuses changes nothing" {
  set_time_limit(120s)
  dismisses = each(false, true)
  tab = open_tab("/")
  save_as(tab, "Mine")
  enter(tab, "Peak price", "50.5")
  sheet = downloaded(tab)
  tab.set_storage_full(true)
  for attempt in 0..3 {
    if attempt < 2 { save_as(tab, ["Other", "Mine"][attempt]) } else { delete(tab, "Mine") }
    expect tab.screen().lines().count(line => line.contains(notice)) == 1
    expect listed(tab) == ["Mine: 14c–36c, €10.00 fee"] and downloaded(tab) == sheet
    expect choices(tab)[..3] == ["Unsaved tariff", "Mine", "Cheap nights"]
    expect tab.value("Peak price") == "50.5" and tab.value("Open a tariff") == ""
    if dismisses {
      wait(10s)
      if tab.is_visible("Dismiss") { tab.click("Dismiss") }
      expect not tab.screen().contains(notice)
    }
  }

  tab.set_storage_full(false)
  save_as(tab, "Other")
  both: List<Text> = ["Other: 14c–50.5c, €10.00 fee", "Mine: 14c–36c, €10.00 fee"]
  expect listed(tab) == both and not tab.screen().contains(notice)
  tab.reload()
  expect listed(tab) == both
}

test "a refused save doesn't change which name is open" {
  tab = open_tab("/")
  save_as(tab, "Copy")
  tab.type("Open a tariff", "Cheap nights")
  tab.set_storage_full(true)
  save_as(tab, each("COPY", "Other"))
  expect tab.value("Open a tariff") == "Cheap nights" and tab.screen().contains(notice)
}

test "saving just what's already kept works even with storage full" {
  tab = open_tab("/")
  save_as(tab, "Copy")
  wait(10s)
  tab.set_storage_full(true)
  save_as(tab, "Copy")
  expect tab.screen().contains("Saved, and added") and not tab.screen().contains(notice)
  tab.reload()
  expect choices(tab)[0] == "Copy"
}

test "every tab lists just what the browser has kept, before a reload and after it" {
  set_time_limit(3m)
  var rng = random.new(u64(each(0..4)))
  tabs = [open_after_upgrade(["A"]), open_tab("/")]
  for tab in tabs { tab.type("Open a tariff", "Today's flat price") }

  // Each name that's saved and its fee, oldest first.
  var kept: List<(Text, Int)> = [("A", 10)]
  for step in 0..12 {
    (tab, is_full) = (tabs[rng.below(2)], rng.chance(0.5))
    (name, fee) = (["A", "B", "C"][rng.below(3)], 11 + step)
    enter(tab, "Fixed fee", "{fee}")
    tab.set_storage_full(is_full)
    place = kept.find_where(entry => entry.0 == name)
    if place is some(found) and rng.chance(0.5) {
      delete(tab, name)
      if not is_full { kept.remove(found) }
    } else {
      save_as(tab, name)
      if not is_full {
        if place is some(found) { kept[found].1 = fee } else { kept.push((name, fee)) }
      }
    }

    if is_full { expect tab.screen().contains(notice) }
    tab.set_storage_full(false)
    expected = kept.reversed().map(entry => "{entry.0}: 25c, €{entry.1}.00 fee")
    for other in tabs { expect listed(other) == expected }
    if step % 6 == 5 {
      tab.reload()
      expect listed(tab) == expected
    }
  }
}

test "what an earlier version saved is kept when another tariff is added" {
  tab = open_after_upgrade(["Old"])
  save_as(tab, "New")
  tab.reload()
  expect choices(tab)[..3] == ["New", "Old", "Cheap nights"]
}

test "what an earlier version saved doesn't come back once it's deleted" {
  tab = open_after_upgrade(["Old"])
  tab.click("Delete Old")
  tab.click("Delete")
  tab.reload()
  expect choices(tab)[0] == "Cheap nights"
}

const none_saved = "You haven't saved a tariff yet. When you do, it joins these examples."
const unreadable = "Your saved tariffs couldn't be read."

fn hints(tab: BrowserTab) -> List<Text> { tab.texts(css("#comparison > .hint")) }

// A stored list of A, B and C, in which B has only 23 hours.
fn damaged_list() -> Text {
  [a, b, c] = ["A", "B", "C"].map(name => json.encode(Named { name, tariff: flat }))[..]
    else panic("there are three")
  `{"saved":[` + [a, b.replace(`["day",`, "["), c].join(",") + "]}"
}

test "a list with a damaged tariff isn't taken for an empty one, whichever version stored it" {
  tab = open_tab("/")
  expect hints(tab) == [none_saved]
  tab.store(each(TabStorageArea.local, :unsent), "tariffs", damaged_list())
  tab.reload()
  expect hints(tab) == [unreadable] and choices(tab) == examples.all.map(named => named.name)
}

type Stored = nothing | empty | whole | damaged | cut_short

fn text_of(stored: Stored, name: Str) -> Text? {
  whole = `{"saved":[` + json.encode(Named { name, tariff: flat }) + "]}"
  match stored {
    :nothing => none
    :empty => `{"saved":[]}`
    :whole => whole
    :damaged => damaged_list()
    :cut_short => whole.first_bytes(40)
  }
}

test "the page tells the truth about the newest list, whatever each version has left" {
  set_time_limit(120s)
  (earlier, current) = (Stored.all[each(0..5)], Stored.all[each(0..5)])
  tab = open_tab("/")
  tab.store(:local, "tariffs", text_of(earlier, "Old"))
  tab.store(:unsent, "tariffs", text_of(current, "New"))
  tab.reload()

  (newest, name) = if current is :nothing { (earlier, "Old") } else { (current, "New") }
  names: List<Text> = if newest is :whole { [name] } else { [] }
  hint: List<Text> = match newest {
    :nothing | :empty => [none_saved]
    :whole => []
    :damaged | :cut_short => [unreadable]
  }

  all = names + examples.all.map(named => named.name)
  expect hints(tab) == hint and choices(tab) == all
  tab.set_storage_full(true)
  save_as(tab, "Refused")
  expect hints(tab) == hint and choices(tab) == all

  // A save that works begins a list that can be read, and loses no text that couldn't be.
  tab.set_storage_full(false)
  save_as(tab, "Mine")
  expect hints(tab).is_empty() and choices(tab)[0] == "Mine" and choices(tab)[1..] == all
  expect tab.stored(:local, "tariffs") == text_of(earlier, "Old")
  if current is :damaged | :cut_short {
    expect tab.stored(:unsent, "tariffs.unread") == text_of(current, "New")
  }
}

test "a name that would look the same as another row's can't be saved" {
  tab = open_tab("/")
  tab.click("Save tariff")
  tab.type("Name", each("Unsaved tariff", "Cheap\u{a0}nights", "High fee\u{200b}", "\u{200b}"))
  expect tab.is_disabled("Save")
}

// Respells a name with any of Unicode's spaces and invisible characters.
fn disguised(edit rng: random.Rng, name: Str) -> Text {
  all = List.filled_by(0x10000, code => code + 0x20).filter_map(code => Char.of(code))
  (spaces, unseen) = (all.filter(char => char.is_space()), all.filter(unicode.is_default_ignorable))
  var spelled = ""
  for char in unicode.nfd(" {name} ").chars {
    spelled.push_char(if char == ' ' { spaces[rng.below(spaces.size)] } else { char })
    if rng.chance(0.2) { spelled.push_char(unseen[rng.below(unseen.size)]) }
  }

  if rng.chance(0.5) { unicode.upper(spelled) } else { spelled }
}

test "no name that's listed, nor a blank one, can be added under another spelling" {
  set_time_limit(120s)
  var rng = random.new(u64(each(0..4)))
  tab = open_tab("/")
  save_as(tab, "Più equa")
  enter(tab, "Peak price", "50.5")
  listed = choices(tab)
  tab.click("Save tariff")
  for name in listed + [""] {
    tab.type("Name", disguised(edit rng, name))
    expect if name == "Più equa" { tab.is_enabled("Replace") } else { tab.is_disabled("Save") }
  }

  tab.type("Name", disguised(edit rng, "Piu equa"))
  expect tab.is_enabled("Save")
}

test "an invisible name that an earlier version allowed isn't taken for the unsaved tariff" {
  name = "\u{200b}"
  tab = open_after_upgrade([name])
  tab.press_in("Open a tariff", "up")
  expect tab.value("Open a tariff") == name and tab.value("Peak price") == "25.0"
}

test "names that only an earlier version allowed can be replaced and deleted, one at a time" {
  tab = open_after_upgrade(["Plan\u{200b}", "Plan", "Unsaved tariff"])
  tab.click("Delete Unsaved tariff")
  tab.click("Delete")
  save_as(tab, "Plan")
  expect choices(tab)[..3] == ["Plan", "Plan\u{200b}", "Cheap nights"]
  wait(10s)  // The toast may cover the button.
  tab.click("Delete Plan")
  tab.click("Delete")
  expect choices(tab)[..2] == ["Plan\u{200b}", "Cheap nights"]
}
