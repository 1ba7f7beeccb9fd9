// Plays random sessions in random styles. The caller, and the checks that it makes on each frame,
// are in session/. They cover most of the rules, and README.md lists those that are tested only by
// example.
import ./session/caller { Session }
import ./session/layout_checks { check_reach }

test "the rules hold throughout a session" (seed: u32) {
  var session = Session.new(seed)
  session.play(most_tabs: 24, steps: 60, mix: :no_drags)
}

test "the rules hold while tabs are dragged, and each drop lands as the model says" (seed: u32) {
  var session = Session.new(seed)
  session.play(most_tabs: 24, steps: 80, mix: :mostly_drags)
}

test "the rules hold with a new-tab button, in the room that it leaves" (seed: u32) {
  var session = Session.new(seed, has_button: true)
  session.play(most_tabs: 11, steps: 80, mix: :some_drags)
}

test "the rules hold in the gap that's left by closing tabs from the end" (seed: u32) {
  var session = Session.new(seed, has_button: each(false, true))
  for _ in 0..12 { session.open() }
  session.width = 100 + session.rng.below(100)
  session.draw()
  for _ in 0..=session.rng.below(6) {
    at = session.frame().layout.tabs.find_last_where(box => box.face.close is not none) else break
    session.close(at, session.frame().layout.tabs[at].face.close?.start else panic("found above"))
    session.draw()
  }

  for _ in 0..12 {
    match session.rng.below(5) {
      0 => session.open()
      1 => session.width -= session.rng.below(session.width / 4 + 1)
      2 => session.scroll_by(session.rng.below(9) - 2)
      else => session.act()
    }

    if session.rng.below(5) > 0 { session.draw() }
  }
}

test "middle clicks in one place run out of tabs only when none is piled up" (seed: u32) {
  var session = Session.new(seed, has_button: each(false, true))
  for _ in 0..40 { session.open() }
  session.resize()
  session.draw()
  pointer = session.rng.below(session.width + 1)
  while session.frame().layout.hit(pointer) is some(hit) and hit is :tab(_) | :close(_) {
    session.middle_click(pointer)
    session.draw()
  }

  end = session.frame().layout.tabs.last()?.place.visible.end else return
  if end <= pointer < session.width and end < session.frame().room() {
    expect session.frame().layout.tabs.all(box => box.is_folded or box.place.is_whole())
  }
}

test "outside a run, scrolling can show each tab if their room is more than the narrowest" (
  seed: u32,
) {
  var session = Session.new(seed, has_button: each(false, true))
  for _ in 0..session.rng.below(25) { session.open() }
  for _ in 0..10 {
    session.act()
    session.draw()
  }

  session.leave()
  session.draw()
  session.width =
    session.frame().pinned_width() + session.strip.style.new_tab_width + session.rng.below(45)
  session.draw()
  check_reach(session.frame())
}
