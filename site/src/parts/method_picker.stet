import ../rules/ranking { Method }
import ./picker { Picker }

pub view MethodPicker(choices: List<Method>, edit method: Method) {
  <Picker
    label="How to rank the files"
    choices={choices}
    label_of={choice => choice.label}
    chosen={@method}
    on.pick={@method = value}
  />
}
