import ../rules/ranking { Method }

pub view MethodPicker(choices: List<Method>, edit method: Method) {
  <div class="segmented" role="group" aria-label="How to rank the files">
    for choice in choices {
      <button aria-pressed={@method == choice} on.click={@method = choice}>{choice.label}</button>
    }
  </div>
}
