// What the caller gets back to draw.
import ./span { Placement }
import ./tab { TabId }

pub data TabBox { id: TabId, place: Placement }

pub fn TabBox.width(self) -> Int { @place.frame.width() }

// There's a box for each tab that was passed in, in the same order.
pub data Layout { tabs: List<TabBox> }

pub fn Layout.tab(self, id: TabId) -> TabBox? { try @tabs.first_where(box => box.id == id) }
