// A field for the name of an employer, or of a payee that may be one.
import text_search
import widgets/combobox { Combobox }
import ../../src/council { Council }

// These are suggested so that people agree on a name, since only one that matches caps or recuses.
pub fn names_in_use(members: Council) -> List<Text> {
  members.groups.flat_map(group => group.employer_names)
}

// `on.enter` hears what's typed, or picked from `known`.
pub view EmployerField(label: Str, typed: Str, known: [Text], on.enter: Text, ...Combobox) {
  <div>
    <label>
      {label}
      <Combobox
        text={typed}
        options={known.filter(employer => text_search.contains(employer, typed))}
        no_options=""
        on.input={on.enter(value)}
        on.pick={on.enter(value)}
        ...
      >
        view row(employer) { {employer} }
      </Combobox>
    </label>
  </div>
}
