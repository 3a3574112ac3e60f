// A field for an employer's name.
import text_search
import widgets/combobox

// `known` has the employers that are in use, which are suggested so that people agree on a name.
pub view EmployerField(label: Str, name: HtmlName, edit typed: Text, known: [Text]) {
  <div>
    <label>
      {label}
      <combobox.Combobox
        name={name}
        text={@typed}
        options={known.filter(employer => text_search.contains(employer, @typed))}
        no_options=""
        on.input={@typed = value}
        on.pick={@typed = value}
      >
        view row(employer) { {employer} }
      </combobox.Combobox>
    </label>
  </div>
}
