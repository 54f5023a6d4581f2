// A link can name a wood and a tree, so that two people can breed from the same founders.
import browser
import router
import ./rules/season { Setup }
import ./rules/trunk { Wood }

pub fn to(setup: Setup) -> Text {
  page = "{window.location.origin}{window.location.pathname}"
  "{page}?wood={setup.wood.name}&tree={setup.seed}"
}

// These read the address that the page was opened at, which may lack either or have it mangled.
pub fn wood() -> Wood? { Wood.from_name(try router.query("wood")) }

pub fn seed() -> u32? { u32.of(try router.query("tree")?.to_int()) }
