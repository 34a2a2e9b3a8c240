// Steps that the page tests share.
import test_tabs { BrowserTab, css }

pub fn enter(tab: BrowserTab, field: Str, text: Str) {
  tab.type(field, text)
  tab.press("enter")
}

pub fn headline(tab: BrowserTab) -> Text { tab.texts(css(".verdict h2")).join("") }

pub fn slide(tab: BrowserTab, part: Str, percent: Str) { tab.type("Share for {part}", percent) }

pub fn shares(tab: BrowserTab) -> List<Text> { tab.texts(css("[aria-label='Shared out'] li b")) }

pub fn used(tab: BrowserTab) -> List<Text> { tab.texts(css("[aria-label='Really used'] li b")) }

pub fn limits(tab: BrowserTab) -> List<Text> { tab.texts(css(".limit strong")) }

pub fn choices(tab: BrowserTab) -> List<Text> { tab.texts(css(".choice strong")) }
