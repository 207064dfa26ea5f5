// The four piles, and dragging a file from one to another.
import browser
import page
import extra/sortable/dragging { Point }
import ../parts/face { Face }
import ../parts/words { signed_points }
import ../rules/assignment { Change, Reading }
import ../rules/people { Reviewer, name_of }
import ../rules/tenths { Tenths }
import ./desk
import ./file_card { FileCard }

pub table Gesture | label: Str {
  share           | "Drag to share"
  move            | "Drag to move"
}

fn Gesture.toward(self, reviewer: Reviewer) -> Change {
  match self {
    :share => :share(reviewer)
    :move => :move(reviewer)
  }
}

fn is_inside(point: Point, selector: Str) -> Bool {
  box = page.rect(selector) else return false
  box.x <= point.x <= box.x + box.width and box.y <= point.y <= box.y + box.height
}

// A face sticks out above its pile, and takes a file too. A file's own pile isn't a target, so
// putting it back there calls the drag off.
fn target_at(point: Point, held: Reading) -> Reviewer? {
  Reviewer.all.first_where(reviewer => {
    pile = ".pile.by-{reviewer.name}"
    reviewer != held.reviewer and (is_inside(point, pile) or is_inside(point, "{pile} .face"))
  })
}

// `added` has each reviewer's correction, if there is one.
pub view Piles(gesture: Gesture, added: List<Tenths>?) {
  var held: Reading? = none
  var target: Reviewer? = none
  var board: HTMLElement? = none
  live drag = dragging.drag<Reading>(
    on.lift: lift(value),
    on.follow: aim(),
    on.drop: put_down(),
    on.cancel: let_go(),
  )

  fn lift(reading: Reading) {
    @held = reading
    aim()

    // Otherwise a release over the same card would click it, and open its menu.
    if @board is some(board) { @drag.capture_in(board) }
  }

  fn aim() {
    if @held is some(held) { @target = target_at(@drag.pointer, held) }
  }

  fn put_down() {
    claim desk.search.is_rearranged(old desk.search) and @held is none

    // A drop does at most one thing, which is to share or move the held file, as the reader chose.
    claim desk.reassign.calls.size <= 1
    claim desk.reassign called or identical(desk.search, old desk.search)
    claim before desk.reassign(reading, change) {
      reading == old @held and (gesture, change) is (:share, :share(_)) | (:move, :move(_))
    }

    // The file goes to the pile that the reader saw lit, and stays put if none was.
    claim (desk.reassign called) == (old @held is not none and old @target is not none)
    claim before desk.reassign(_, change) { change is :share(to) | :move(to) and to == old @target }

    if (@held, @target) is (some(reading), some(to)) { desk.reassign(reading, gesture.toward(to)) }
    let_go()
  }

  fn let_go() {
    @held = none
    @target = none
  }

  // The piles can move under a pointer that's still, as when the page scrolls.
  task keep_aiming {
    run while @held is not none

    loop {
      _ = await Window.next_frame()
      aim()
    }
  }

  task cancel_on_escape {
    run while @held is not none

    await Window.wait_for_key("Escape")
    @drag.stop()
    let_go()
  }

  <div
    class="piles"
    on.mount={@board = element}
    on.touchmove={if @drag.is_lifted { event.prevent_default() }}
  >
    for reviewer in Reviewer.all {
      <Pile
        reviewer={reviewer}
        added={added.map(all => all[Int(reviewer)])}
        held={@held}
        is_target={@target == reviewer}
      >
        for file in desk.search.assignment.pile(reviewer) {
          reading = Reading { file, reviewer }
          <li class.leaving={@held == reading and gesture is :move}>
            <FileCard reading={reading} on.grab={@drag.begin(reading, value)}/>
          </li>
        }
      </Pile>
    }
    if @held is some(held) {
      <div class="held" style.left="{@drag.pointer.x}px" style.top="{@drag.pointer.y}px">
        "{name_of(held.file)}’s file"
      </div>
    }
  </div>
}

view Pile(reviewer: Reviewer, added: Tenths?, held: Reading?, is_target: Bool, children: view()) {
  live has_held_file =
    held is some(reading) and desk.search.assignment.reads(reviewer, reading.file)

  <div
    class="pile by-{reviewer.name}"
    class.open={held is not none and not @has_held_file}
    class.target={is_target}
  >
    <Face reviewer={reviewer} harshness={desk.search.harshness[Int(reviewer)]}/>
    <span class="reviewer">{reviewer.label}</span>
    <span class="correction">
      if @has_held_file {
        "has this file"
      } else if desk.sheet.is_idle(reviewer) {
        "has no files"
      } else if added is some(amount) {
        "{signed_points(amount)} each"
      } else {
        "uncorrected"
      }
    </span>
    <ul aria-label="{reviewer.label}’s files" tabindex="-1">children()</ul>
  </div>
}
