import test_tabs { css, open_tab, role, wait }
import ./driving { advice, choose, houses_with, pars_listed, play, score, stars_won, title }
import ./samples { Tweak, grans_street, tweaked }
import ./storage_keys { results_key }

with test_tabs

const refusal = "That link doesn't hold a playable street"

test "a link opens its street for somebody with nothing saved, and its game outlasts a reload" {
  tab = open_tab("/{address_of(grans_street())}")
  expect title(tab) == "<b>Zoë & Co? #1" and tab.count(css("header b")) == 0
  expect score(tab) == ["0", "4", "0/3"] and houses_with(tab, ".whisper") == [2]
  expect tab.stored_keys(:local) == [] and not tab.is_visible(refusal)
  play(tab, "1L 3L")
  tab.reload()
  tab.click("Hint")
  expect score(tab)[0] == "2" and advice(tab).ends_with("You can finish in 2 shouts.")
  play(tab, "1L 2R")
  wait(2s)
  expect stars_won(tab) == 3 and not tab.is_visible("Next street")
}

test "an exact copy of a street has its own best, and earns none of the 36 stars" {
  tab = open_tab("/?street=1")
  if each(false, true) { play(tab, "2L 2L") }
  before = tab.stored(:local, results_key)
  tab.visit("/{address_of(Draft.first())}")
  play(tab, "2R 2L 2L 2L")
  wait(2s)
  expect tab.is_visible("Every screen clear in 4 shouts. Par is 2.")
  tab.click("Streets")
  expect tab.is_visible(if before is none { "0 of 36 stars" } else { "3 of 36 stars" })
  expect pars_listed(tab)[0] == if before is none { "Par 2" } else { "Par 2, best 2" }
}

test "a link that's cut short or mistyped is refused, goes to street 1 and saves nothing" {
  code = link.code_of(grans_street())
  (size, ending) = (each(0, 1, 12, 40, code.size - 1), each("", "x", "%", "é"))
  rest = if ending.is_empty() { "" } else { code.bytes[size + 1..].utf8_lossy() }
  tab = open_tab("/?built={code.first_bytes(size)}{ending.replace("é", "%C3%A9")}{rest}")
  expect tab.texts(css(".refusal")) == [refusal] and tab.is_visible("1. Kick-off Close")
  expect tab.address() == "/?street=1" and tab.stored_keys(:local) == []
}

test "a link to a street with no par is refused, and goes where an address with no street does" {
  tweaks: List<Tweak> = each(
    [Tweak.add_landmark(:blimp), :move(1, 400, 60)],
    [Tweak.set_house(0, :away, :ordinary, 0), :remove_house, :remove_house, :move(0, 900, 180)],
    [Tweak.set_house(1, :toward, :ordinary, 3), :set_house(0, :away, :megaphone, 3)],
  )

  tab = open_tab("/?street=1")
  play(tab, "2L 2L")
  tab.visit("/{address_of(tweaked(tweaks))}")
  expect tab.is_visible(refusal) and tab.address() == "/?street=2"
}

test "the refusal goes with the street that stood in, and no other address brings one" {
  tab = open_tab("/?built=x")
  expect tab.is_visible(refusal)
  choose(tab, "Contrary Row")
  expect not tab.is_visible(refusal)
  tab.back()
  expect tab.is_visible("1. Kick-off Close") and not tab.is_visible(refusal)
  tab.visit("/?street=99")
  expect not tab.is_visible(refusal)
}

test "landmarks of one kind are all drawn, and a narrower one in front" {
  draft = tweaked([
    :add_landmark(:church),
    :add_landmark(:gasholder),
    :add_landmark(:gasholder),
    :move(1, 0, 0),
    :move(2, 0, 0),
    :move(3, 10, 0),
  ])

  tab = open_tab("/{address_of(draft)}")
  expect tab.count(role(:img, "the gasholder")) == 2
  expect tab.count(css(".landmark + .landmark + [aria-label='the church tower']")) == 1
}

test "if the browser won't store anything, a link still plays" {
  tab = open_tab("/?street=1")
  tab.set_storage_full(true)
  tab.visit("/{address_of(grans_street())}")
  play(tab, "1L 3L 1L 2R")
  wait(2s)
  expect stars_won(tab) == 3
}
