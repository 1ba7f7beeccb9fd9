// Moves a tab, or a group's tabs, to another place in the list.
import ./tab { Dragged, Section, Tab }

// The tabs at the positions from `start` up to, but not including, `end`.
pub data Block { start: Size, end: Size } where start < end

pub fn Block.at(start: Size) -> Block { Block { start, end: start + 1 } }

// Finds a tab, or all of a group's, in a list that has them.
pub fn Block.of(dragged: Dragged, tabs: [Tab]) -> Block {
  first = tabs.find_where(tab => dragged.includes(tab)) else panic("it was laid out")
  last = tabs.find_last_where(tab => dragged.includes(tab)) else panic("there's a first")
  Block { start: first, end: last + 1 }
}

// The block joins `section`, and goes before the tab that's now at `to`, or last if there's none.
pub data Move { block: Block, to: Size, section: Section }

pub fn Move.changes(self, tabs: [Tab]) -> Bool {
  @to < @block.start or @block.end < @to or @section != tabs[@block.start].section
}

pub fn Move.apply(self, tabs: [Tab]) -> List<Tab> {
  List.filled_by(tabs.size, at => {
    from = @source(at)
    if @block.start <= from < @block.end {
      Tab { ..tabs[from], section: @section }
    } else {
      tabs[from]
    }
  })
}

// The old position of the tab that ends up at `at`.
fn Move.source(self, at: Size) -> Int {
  count = @block.end - @block.start
  start = if @to <= @block.start { @to } else { @to - count }
  if start <= at < start + count { return @block.start + at - start }

  among_the_rest = if at < start { at } else { at - count }
  if among_the_rest < @block.start { among_the_rest } else { among_the_rest + count }
}
