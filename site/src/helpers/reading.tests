// Ways for page tests to read the page back.
import test_tabs { BrowserTab, css }

// The number that a text begins with, after any sign, as in "37% awake" or "−12".
pub fn number_in(text: Str) -> F64 {
  plain = text.replace("−", "-").replace("%", " ").replace(")", " ")
  plain.cut(' ').0.to_float() else panic("\"{text}\" doesn't begin with a number")
}

pub fn attribute_of(tab: BrowserTab, selector: Str, name: Str) -> Text {
  tab.attribute(css(selector), name) else panic("{selector} has no {name}")
}

// How far a cat's arrow is drawn from straight down, in degrees.
pub fn arrow_degrees(tab: BrowserTab, cat: Str) -> F64 {
  transform = attribute_of(tab, "[aria-label={cat}] .arrow", "transform")
  number_in(transform.replace("rotate(", ""))
}

pub fn awake_percent(tab: BrowserTab, cat: Str) -> F64 {
  number_in(tab.texts(css("[aria-label={cat}] .chance.awake"))[0])
}

pub fn peeks_left(tab: BrowserTab) -> F64 { number_in(tab.texts(css(".allowance p"))[0]) }

pub fn time_shown(tab: BrowserTab) -> Text {
  [time] = tab.texts(css("time")) else panic("the page has one clock")
  time
}

pub fn score_so_far(tab: BrowserTab) -> F64 { number_in(tab.texts(css(".tally dd"))[0]) }

pub fn odds_earned(tab: BrowserTab) -> F64 { number_in(tab.texts(css(".earned dd"))[0]) }

// What the shelf shows for a box, such as "2 of 3 stars".
pub fn saved_stars(tab: BrowserTab, box: Int) -> Text {
  attribute_of(tab, "[role=tab]:nth-child({box}) .stars", "aria-label")
}

pub fn stars_in_report(tab: BrowserTab) -> Text {
  attribute_of(tab, ".report .stars", "aria-label")
}

pub fn is_marked_as_practice(tab: BrowserTab) -> Bool {
  tab.count(css(".practice")) == 1 or tab.is_visible("That was a practice day.")
}

// Each line of the review, without its buttons.
pub fn review_lines(tab: BrowserTab) -> List<Text> {
  tab.texts(css(".stretches tbody tr")).map(line => line.cut_text(" Try again").0)
}

// How many pixels the page is scrolled down.
pub fn scrolled(tab: BrowserTab) -> F64 { -tab.bounding_box(css("html")).y }

// The odds earned, the luck and the score.
pub fn report_figures(tab: BrowserTab) -> List<F64> {
  tab.texts(css(".report dd")).map(text => number_in(text))
}
