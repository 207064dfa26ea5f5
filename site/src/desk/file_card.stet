import widgets/menus { Menu, MenuItem }
import ../parts/words { listed }
import ../rules/assignment { Change, Reading }
import ../rules/people { Reviewer, name_of }
import ./desk

// A file in a pile. It opens a menu of all that can be done with it.
pub view FileCard(reading: Reading, on.grab: EventHandle) {
  live name = name_of(reading.file)
  live score = desk.search.score(reading.reviewer, reading.file)
  live others = Reviewer.all.filter(reviewer => reviewer != reading.reviewer)
  live other_readers =
    @others.filter(reviewer => desk.search.assignment.reads(reviewer, reading.file))
  live sharing = if @other_readers.is_empty() {
    ""
  } else {
    ", shared with {listed(@other_readers.map(reader => reader.label))}"
  }

  <Menu
    class="file"
    on.pointerdown={on.grab(event.handle)}
    class.shared={not @other_readers.is_empty()}
    class.deserving={desk.search.deserving().has(reading.file)}
    aria-label="{@name}, {@score} from {reading.reviewer.label}{@sharing}"
  >
    view label() {
      <span class="name">{@name}</span>
      <span class="clips">
        for reader in @other_readers { <i class="by-{reader.name}"></i> }
      </span>
      " "<b>"{@score}"</b>
    }
    for to in @others {
      <Choice reading={reading} change={:share(to)} label="Share with {to.label}"/>
    }
    <hr/>
    for to in @others {
      <Choice reading={reading} change={:move(to)} label="Move to {to.label}"/>
    }
    <hr/>
    <Choice reading={reading} change={:withdraw} label="Take it off this pile"/>
  </Menu>
}

view Choice(reading: Reading, change: Change, label: Str) {
  <MenuItem
    disabled={desk.search.assignment.refusal(reading, change) is not none}
    on.click={desk.reassign(reading, change)}
  >
    {label}
  </MenuItem>
}
