// What the caller gets back to draw.
import ./face { Face }
import ./span { Placement }
import ./tab { TabId }

pub data TabBox { id: TabId, place: Placement, face: Face }

pub fn TabBox.width(self) -> Int { @place.frame.width() }

// There's a box for each tab that was passed in, in the same order.
pub data Layout { tabs: List<TabBox> }

pub fn Layout.tab(self, id: TabId) -> TabBox? { try @tabs.first_where(box => box.id == id) }

pub type Hit = tab(TabId) | close(TabId)

// Returns what's under the pointer.
pub fn Layout.hit(self, x: Int) -> Hit? {
  box = try @tabs.first_where(box => box.place.visible.has(x))
  if box.face.close is some(button) and button.has(x) { :close(box.id) } else { :tab(box.id) }
}
