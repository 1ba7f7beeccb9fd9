// What the caller passes in, and the checks that it has to pass.
import ./span { Pixels }

// Any number that stays with a tab while it's open.
pub type TabId = Int

pub type Section = pinned | ungrouped

pub data Tab {
  id: TabId,
  title_width: Pixels,
  section: Section = :ungrouped,
  has_icon: Bool = true,
}

pub fn Tab.is_pinned(self) -> Bool { @section is :pinned }

pub type Problem = duplicate_tab(TabId) | unknown_tab(TabId) | pinned_after_unpinned(TabId)

Problem is Shown {
  fn text(self) -> Text {
    match self {
      :duplicate_tab(id) => "two tabs have the id {id}"
      :unknown_tab(id) => "the strip has no tab {id}"
      :pinned_after_unpinned(id) => "tab {id} is pinned, but comes after a tab that isn't"
    }
  }
}

// With two tabs under one id, a click on either might close the other.
pub fn check_ids(tabs: [Tab]) fails Problem {
  var seen = Set<TabId>()
  for tab in tabs {
    if seen.has(tab.id) { fail :duplicate_tab(tab.id) }
    seen.add(tab.id)
  }
}

// Pinned tabs have to come first, since moving them there would change the caller's order.
pub fn count_pinned(tabs: [Tab]) -> Size fails Problem {
  count = tabs.find_where(tab => not tab.is_pinned()) else tabs.size
  if tabs[count..].first_where(tab => tab.is_pinned()) is some(stray) {
    fail :pinned_after_unpinned(stray.id)
  }

  count
}

pub fn position_of(tabs: [Tab], id: TabId) -> Size fails Problem {
  tabs.find_where(tab => tab.id == id) else fail :unknown_tab(id)
}
