// A row of buttons, of which just the chosen one is pressed.
pub view Picker<T: Copy + Equal + Owned>(
  label: Str,
  choices: [T],
  label_of: fn(T) -> Text,
  chosen: T,
  on.pick: T,
) {
  <div class="segmented" role="group" aria-label={label}>
    for at, choice in choices key at {
      <button aria-pressed={choice == chosen} on.click={on.pick(choice)}>{label_of(choice)}</button>
    }
  </div>
}
