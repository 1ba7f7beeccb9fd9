// The measurements of a strip.
import ./span { Pixels }

// The defaults suit a desktop window, in pixels.
pub data Style {
  pinned_width: Pixels = 36,
  // Other tabs shrink as far as `min_width`, and then pile up.
  min_width: Pixels = 36,
  max_width: Pixels = 240,
  // The active tab stops shrinking here, unless the others would have less than `min_width` to
  // scroll through. The default leaves it as much of its title as any tab that has dropped its
  // close button.
  active_min_width: Pixels = 114,
  // The most room that the pile at each end takes, and how much of each tab in it shows.
  pile_width: Pixels = 18,
  sliver_width: Pixels = 6,
  // The space inside each end of a tab, and the space between its icon, title and close button.
  padding: Pixels = 8,
  gap: Pixels = 6,
  icon_width: Pixels = 16,
  close_width: Pixels = 16,
  // A tab that isn't active drops its close button if that would leave less of its title than this.
  min_title_width: Pixels = 32,
  // The width of the button after the last tab. At 0, there's no button.
  new_tab_width: Pixels = 0,
}
  where 0 < pinned_width and 0 < min_width <= max_width,
    0 < close_width <= min_width - 2 * padding  // Any tab may have to show a close button.

// The width at which a tab shows everything, within the style's limits.
internal fn Style.natural_width(self, title_width: Pixels, has_icon: Bool) -> Pixels {
  (2 * @padding + @content_width(title_width, has_icon)).clamp(@min_width, @max_width)
}

// The width of an icon, a title and a close button side by side.
internal fn Style.content_width(self, title_width: Pixels, has_icon: Bool) -> Int {
  icon = if has_icon { @icon_width + @gap } else { 0 }
  icon + title_width + @gap + @close_width
}

internal fn Style.has_room_for_close(self, tab_width: Pixels) -> Bool {
  @close_width + 2 * @padding <= tab_width
}

// The width of a group's label, with its padding. Labels don't shrink.
internal fn Style.padded_label_width(self, label_width: Pixels) -> Pixels {
  min(label_width + 2 * @padding, @max_width)
}
