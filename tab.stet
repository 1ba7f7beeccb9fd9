// What the caller passes in, and the checks that it has to pass.
import ./span { Pixels }

// Any number that stays with a tab while it's open.
pub type TabId = Int

pub type GroupId = Int

pub type Section = pinned | ungrouped | group(GroupId)

pub data Tab {
  id: TabId,
  title_width: Pixels,
  section: Section = :ungrouped,
  has_icon: Bool = true,
}

pub fn Tab.is_pinned(self) -> Bool { @section is :pinned }

// A group is drawn as a label before its tabs. Collapsing it hides all of them but the active one.
pub data Group { id: GroupId, label_width: Pixels, is_collapsed: Bool = false }

// What a drag picks up.
pub type Dragged = tab(TabId) | group(GroupId)

internal fn Dragged.includes(self, tab: Tab) -> Bool {
  match self {
    :tab(id) => tab.id == id
    :group(id) => tab.section == :group(id)
  }
}

pub type Problem =
  | duplicate_tab(TabId)
  | unknown_tab(TabId)
  | pinned_after_unpinned(TabId)
  | duplicate_group(GroupId)
  | unknown_group(GroupId)
  | split_group(GroupId)

Problem is Shown {
  fn text(self) -> Text {
    match self {
      :duplicate_tab(id) => "two tabs have the id {id}"
      :unknown_tab(id) => "the strip has no tab {id}"
      :pinned_after_unpinned(id) => "tab {id} is pinned, but comes after a tab that isn't"
      :duplicate_group(id) => "two groups have the id {id}"
      :unknown_group(id) => "a tab is in group {id}, which wasn't passed in"
      :split_group(id) => "the tabs of group {id} aren't next to each other"
    }
  }
}

// With two tabs under one id, a click on either might close the other.
pub fn check_ids(tabs: [Tab]) fails Problem {
  claim succeeds == has_distinct_ids(tabs)

  var seen = Set<TabId>()
  for at, tab in tabs {
    invariant every id: TabId {
      seen.has(id) == any earlier in 0..at { tabs[earlier].id == id }
    }

    if seen.has(tab.id) { fail :duplicate_tab(tab.id) }
    seen.add(tab.id)
  }
}

// Pinned tabs have to come first, since moving them there would change the caller's order.
pub fn count_pinned(tabs: [Tab]) -> Size fails Problem {
  claim succeeds == has_pinned_first(tabs)
  claim if succeeds {
    result <= tabs.size and every at, tab in tabs { tab.is_pinned() == (at < result) }
  }

  count = tabs.find_where(tab => not tab.is_pinned()) else tabs.size
  if tabs[count..].first_where(tab => tab.is_pinned()) is some(stray) {
    fail :pinned_after_unpinned(stray.id)
  }

  count
}

pub fn position_of(tabs: [Tab], id: TabId) -> Size fails Problem {
  tabs.find_where(tab => tab.id == id) else fail :unknown_tab(id)
}

// Gathering a group that's in two pieces would change the caller's order too.
pub fn check_contiguous(tabs: [Tab]) fails Problem {
  claim succeeds == has_contiguous_groups(tabs)

  var started = Set<GroupId>()
  for at, tab in tabs {
    invariant every id: GroupId {
      started.has(id) == any earlier in 0..at { tabs[earlier].section == :group(id) }
    }

    if tab.section is :group(id) and starts_section(tabs, at) {
      if started.has(id) { fail :split_group(id) }
      started.add(id)
    }
  }
}

pub fn starts_section(tabs: [Tab], at: Size) -> Bool {
  at == 0 or tabs[at - 1].section != tabs[at].section
}

pub fn index_groups(groups: [Group]) -> Map<GroupId, Group> fails Problem {
  claim succeeds == has_distinct_group_ids(groups)
  claim if succeeds {
    every id: GroupId {
      result.has(id) == any group in groups { group.id == id }
    }
  }

  claim if succeeds {
    every group in groups { result.get(group.id) == group }
  }

  var by_id = Map<GroupId, Group>()
  for at, group in groups {
    invariant every id: GroupId {
      by_id.has(id) == any earlier in 0..at { groups[earlier].id == id }
    }

    if by_id.has(group.id) { fail :duplicate_group(group.id) }
    by_id[group.id] = group
  }

  by_id
}

// Exactly the input that a strip accepts.
pub spec fn is_consistent(tabs: [Tab], groups: [Group], active: TabId?) -> Bool {
  has_distinct_ids(tabs)
    and has_pinned_first(tabs)
    and has_contiguous_groups(tabs)
    and has_distinct_group_ids(groups)
    and has_known_groups(tabs, groups)
    and (active is none or any tab in tabs { tab.id == active })
}

pub spec fn has_distinct_ids(tabs: [Tab]) -> Bool {
  every at in 0..tabs.size {
    every earlier in 0..at { tabs[earlier].id != tabs[at].id }
  }
}

pub spec fn has_pinned_first(tabs: [Tab]) -> Bool {
  every at in 0..tabs.size {
    every earlier in 0..at {
      if tabs[at].section is :pinned { tabs[earlier].section is :pinned }
    }
  }
}

// Any tab between two tabs of a group is in that group.
pub spec fn has_contiguous_groups(tabs: [Tab]) -> Bool {
  every last in 0..tabs.size {
    every first in 0..last {
      if tabs[last].section is :group(_) and tabs[first].section == tabs[last].section {
        every between in first..last { tabs[between].section == tabs[last].section }
      }
    }
  }
}

pub spec fn has_distinct_group_ids(groups: [Group]) -> Bool {
  every at in 0..groups.size {
    every earlier in 0..at { groups[earlier].id != groups[at].id }
  }
}

pub spec fn has_known_groups(tabs: [Tab], groups: [Group]) -> Bool {
  every tab in tabs {
    if tab.section is :group(id) {
      any group in groups { group.id == id }
    }
  }
}
