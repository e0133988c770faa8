import test_tabs { open_tab }
import ../baker { carve_lettering, is_inked }

with test_tabs

const lotus_petal = (0.0, -205.0)
const top_of_fortune = (60.0, -82.0)
const rabbit_tail = (-88.0, 50.0)

test "a pattern replaces its own zone of the sample, and leaves the other" {
  tab = open_tab("/")
  expect is_inked(tab, top_of_fortune) and not is_inked(tab, rabbit_tail)
  tab.click("Jade rabbit")
  expect is_inked(tab, rabbit_tail) and not is_inked(tab, top_of_fortune)
  expect is_inked(tab, lotus_petal)
  tab.click("Clear the border")
  expect is_inked(tab, rabbit_tail) and not is_inked(tab, lotus_petal)
}

test "a saved design with a fraction of a repeat is refused" {
  tab = open_tab("/")
  tab.store(:local, "design", each(`{"repeats":7.5}`, `{"repeats":0}`))
  tab.reload()
  expect tab.is_visible("12 repeats") and is_inked(tab, lotus_petal)
}

test "a typed L replaces the emblem, and reads as an L" {
  tab = open_tab("/")
  tab.type("Lettering", "  ")
  tab.press_in("Lettering", "enter")
  expect tab.is_disabled("Carve it") and is_inked(tab, top_of_fortune)
  carve_lettering(tab, "L")
  tab.reload()
  expect is_inked(tab, (-45.0, -60.0)) and is_inked(tab, (45.0, 78.0))
  expect not is_inked(tab, top_of_fortune) and is_inked(tab, lotus_petal)
}

test "a tool's key does nothing while lettering is typed" {
  tab = open_tab("/")
  tab.press("b")
  tab.press_in("Lettering", "e")
  expect tab.attribute("Brush", "aria-pressed") == "true"
}
