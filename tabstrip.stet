// Lays out a strip of tabs that may not all fit. It shrinks them, and then piles up the excess at
// the two ends.

pub module

import ./face
import ./layout
import ./row { Row }
import ./span
import ./style
import ./tab

pub type Pixels = span.Pixels
pub type Style = style.Style
pub type TabId = tab.TabId
pub type Section = tab.Section
pub type Tab = tab.Tab
pub type GroupId = tab.GroupId
pub type Group = tab.Group
pub type Problem = tab.Problem
pub type Span = span.Span
pub type Placement = span.Placement
pub type Face = face.Face
pub type TabBox = layout.TabBox
pub type GroupBox = layout.GroupBox
pub type Layout = layout.Layout
pub type Hit = layout.Hit

// Keep one of these for each strip on the screen. The tabs themselves stay with the caller.
pub type Strip {
  pub readonly style: Style,
  scroll: Int = 0,
  // The view follows the active tab, except from when the user scrolls until another is active.
  is_following: Bool = true,
  last_active: TabId? = none,
}

pub fn Strip.new(style: Style = Style {}) -> Strip { Strip { style } }

// Works out where everything goes. Call it again whenever anything changes.
pub fn Strip.lay_out(
  edit self,
  tabs: [Tab],
  groups: [Group],
  active: TabId?,
  width: Pixels,
) -> Layout fails Problem {
  sized = Row.new(@style, tabs, groups, active, width)
  if active != @last_active { @is_following = true }
  @last_active = active

  if @is_following { @scroll = sized.scroll_to_active(@scroll) }
  @scroll = sized.limit_scroll(@scroll)
  sized.layout(@scroll)
}

// Moves the view toward the last tab, or toward the first if the distance is negative, as a mouse
// wheel would. The active tab stops at a pile and stays in view.
pub fn Strip.scroll_by(edit self, distance: Int) {
  // No row is as long as an Int, so a distance that's too large just reaches the end.
  @scroll = @scroll.saturating_add(distance)
  @is_following = false
}
