// Steps and questions that the page tests share.
import test_tabs { BrowserTab, becomes_true, css, role, wait }

pub const change_this = "Change this street"

// Makes shouts that are written as in "2L 3R": a door number, and then left or right.
pub fn play(tab: BrowserTab, shouts: Str) {
  for shout in shouts.words() {
    tab.click(role(:button, "No. {shout[0] - '0'}"))
    tab.click(if shout[1] == 'L' { "Left a bit!" } else { "Right a bit!" })
  }
}

// Picks a window, and keeps going "left" or "right" from it.
pub fn keep_going(tab: BrowserTab, number: Int, word: Str) {
  tab.click(role(:button, "No. {number}"))
  tab.click("Keep going {word}!")
}

// Opens the list of streets, and follows the link to one.
pub fn choose(tab: BrowserTab, street: Str) {
  tab.click("Streets")
  tab.click(css("dialog a", showing: street))
}

// The name of the street on show, or of the draft.
pub fn title(tab: BrowserTab) -> Text {
  [only] = tab.texts(css("header h2")) else panic("there isn't just one title")
  only
}

pub fn houses(tab: BrowserTab) -> Int { tab.count(css(".house")) }

// The shouts, the par and the clear screens.
pub fn score(tab: BrowserTab) -> List<Text> { tab.texts(css(".score dd")) }

// The stars that the result shows.
pub fn stars_won(tab: BrowserTab) -> Int { tab.count(css(".result .lit")) }

// What the open list of streets says of each one's par and best.
pub fn pars_listed(tab: BrowserTab) -> List<Text> { tab.texts(css("li small")) }

// What the open list of streets says of each game in progress, by its street's number.
pub fn games_listed(tab: BrowserTab) -> List<Text> {
  List.filled_by(12, index => index + 1).flat_map(number => {
    tab.texts(css("ol > li:nth-child({number}) .shouts-in")).map(text => "{number}: {text}")
  })
}

// What the open list of streets says of each built one.
pub fn built_listed(tab: BrowserTab) -> List<Text> {
  List.filled_by(tab.count(css(".built li")), index => {
    tab.texts(css(".built li:nth-child({index + 1}) a > :not(.stars)")).join(" | ")
  })
}

pub fn open_builder(tab: BrowserTab) { choose(tab, "Build a street") }

// Reads the question that's up, and agrees.
pub fn say_yes(tab: BrowserTab) {
  wait(1s)
  tab.click(css("dialog.confirm .danger"))
}

// Changes one of a house's settings in the builder.
pub fn set_house(tab: BrowserTab, number: Int, setting: Str, choice: Str) {
  tab.click(role(:tab, "No. {number}"))
  tab.type(setting, choice)
}

// Where the builder has each transmitter and landmark.
pub fn places(tab: BrowserTab) -> List<Text> { tab.texts(css(".piece-name small")) }

// The builder's verdict, once it has been worked out.
pub fn verdict(tab: BrowserTab) -> Text {
  expect becomes_true(5s, () => not tab.is_visible("Working out the par…"))
  tab.texts(css(".verdict")).join("")
}

pub fn advice(tab: BrowserTab) -> Text { tab.texts(css(".advice")).join("") }

// The door numbers of the houses whose drawing has something that matches the selector.
pub fn houses_with(tab: BrowserTab, selector: Str) -> List<Int> {
  [1, 2, 3, 4, 5, 6].filter(number => tab.count(css(".house-{number} {selector}")) > 0)
}

// The angle at which a house's aerial is drawn, to the nearest degree.
pub fn angle(tab: BrowserTab, number: Int) -> Int {
  style = tab.attribute(css(".house-{number} .rods"), "style") else panic("it has no style")
  degrees = style.replace("rotate:", "").replace("deg", "").replace(";", "").trim().to_float()
  degrees?.round().to_int() else panic("{style} isn't an angle")
}
