// Moves a tab, or a group's tabs, to another place in the list.
import ./drag_rules
import ./tab as input { Dragged, Section, Tab }

// The tabs at the positions from `start` up to, but not including, `end`.
pub data Block { start: Size, end: Size } where start < end

pub fn Block.at(start: Size) -> Block { Block { start, end: start + 1 } }

// Finds a tab, or all of a group's, in a list that has them.
pub fn Block.of(dragged: Dragged, tabs: [Tab]) -> Block {
  claim result.end <= tabs.size
  claim if input.has_distinct_ids(tabs) and input.has_contiguous_groups(tabs) {
    every at, tab in tabs {
      drag_rules.is_dragged(tab, dragged) == (result.start <= at < result.end)
    }
  }

  first = tabs.find_where(tab => dragged.includes(tab)) else panic("it was laid out")
  last = tabs.find_last_where(tab => dragged.includes(tab)) else panic("there's a first")
  Block { start: first, end: last + 1 }
}

// The block joins `section`, and goes before the tab that's now at `to`, or last if there's none.
pub data Move { block: Block, to: Size, section: Section }

pub fn Move.changes(self, tabs: [Tab]) -> Bool {
  @to < @block.start or @block.end < @to or @section != tabs[@block.start].section
}

pub fn Move.apply(self, tabs: [Tab]) -> List<Tab> {
  proved require @is_allowed(tabs)
  claim @gives(result, tabs)
  claim if input.has_distinct_ids(tabs) { input.has_distinct_ids(result) }
  claim if input.has_pinned_first(tabs) { input.has_pinned_first(result) }
  claim if input.has_contiguous_groups(tabs) { input.has_contiguous_groups(result) }

  List.filled_by(tabs.size, at => {
    from = @source(at)
    if @block.start <= from < @block.end {
      Tab { ..tabs[from], section: @section }
    } else {
      tabs[from]
    }
  })
}

// The old position of the tab that ends up at `at`.
fn Move.source(self, at: Size) -> Int {
  count = @block.end - @block.start
  start = if @to <= @block.start { @to } else { @to - count }
  if start <= at < start + count { return @block.start + at - start }

  among_the_rest = if at < start { at } else { at - count }
  if among_the_rest < @block.start { among_the_rest } else { among_the_rest + count }
}

// The new position of the tab that's now at `from`.
pub spec fn Move.target(self, from: Int) -> Int {
  count = @block.end - @block.start
  if @block.start <= from < @block.end {
    from + @to - if @to <= @block.start { @block.start } else { @block.end }
  } else if @to <= from < @block.start {
    from + count
  } else if @block.end <= from < @to {
    from - count
  } else {
    from
  }
}

// Each tab is at its target, and each position is some tab's target.
pub spec fn Move.gives(self, after: [Tab], before: [Tab]) -> Bool {
  after.size == before.size
    and (every from, was in before {
      after.get(@target(from))
        == if @block.start <= from < @block.end { Tab { ..was, section: @section } } else { was }
    })
    and every at, tab in after {
      any from, was in before { @target(from) == at and was.id == tab.id }
    }
}

// The block goes outside itself, next to any other tabs of its new group, and stays pinned or not.
pub spec fn Move.is_allowed(self, tabs: [Tab]) -> Bool {
  @block.end <= tabs.size
    and (@to <= @block.start or @block.end <= @to)
    and can_insert(tabs, @to, @section)
    and (if @section is :group(_) and not is_next_to(tabs, @to, @section) {
      every at, tab in tabs { tab.section != @section or @block.start <= at < @block.end }
    })
    and every at in @block.start..@block.end {
      (tabs[at].section is :pinned) == (@section is :pinned)
    }
}

// A tab of this section at `to` would be on its own side of the last pinned tab, and inside no
// other group.
pub spec fn can_insert(tabs: [Tab], to: Int, section: Section) -> Bool {
  0 <= to <= tabs.size
    and (every at, tab in tabs {
      if section is :pinned {
        at >= to or tab.section is :pinned
      } else {
        at < to or tab.section is not :pinned
      }
    })
    and if 0 < to < tabs.size
        and tabs[to].section is :group(_)
        and tabs[to - 1].section == tabs[to].section {
          section == tabs[to].section
        }
}

pub spec fn is_next_to(tabs: [Tab], to: Int, section: Section) -> Bool {
  tabs.get(to - 1)?.section == section or tabs.get(to)?.section == section
}
