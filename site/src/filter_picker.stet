// The Filters field, in which an astronomer types or chooses a night's filters.
import editing { Draft }
import text_search
import widgets/combobox
import ../../share/looks
import ../../src/cabinet { ListedFilter }
import ../../src/state { FilterList }
import ./cabinet_list
import ./glass { Chip }

// Enter picks the first option, and MultiSelect leaves out those that are chosen. So a chosen
// filter whose name is typed again is offered with this value, which adds nothing.
const chosen_already = "chosen already"

pub view FilterPicker(edit ids: Draft<FilterList>, filters: List<ListedFilter>) {
  var search = ""
  live chosen = @ids.map(id => copy id.text())

  <combobox.MultiSelect
    id="filters"
    placeholder="Type or choose"
    form-part={edit @ids}
    form-problem={if not @search.is_blank() { "Choose a filter or clear the text." }}
    chosen={@chosen.map(id => option_for(id, cabinet_list.name_of(filters, id)))}
    options={offered(filters, @chosen, @search)}
    on.search={@search = value}
    on.change={
      @ids.clear()
      for option in value {
        if option.value != chosen_already { @ids.push(Draft.of(option.value)) }
      }
    }
  >
    view row(option) {
      if option.value == chosen_already {
        <span class="muted">"{option.label} is already chosen"</span>
      } else if cabinet_list.find(filters, option.value) is some(listed) {
        <FilterChoice listed={listed}/>
      }
    }
  </combobox.MultiSelect>
}

// The filter whose whole name was typed comes first, and then those that have it as a part.
fn offered(filters: [ListedFilter], chosen: [Text], typed: Str) -> List<combobox.Option> {
  all = filters.map(it => option_for(it.glass.id, it.glass.details.name))
  matches = all.filter(it => text_search.contains(it.label, typed))

  // An earlier release may have saved two names that look the same.
  key = looks.key(typed)
  named = all.first_where(it => it.label == typed)
    else all.first_where(it => looks.key(it.label) == key)
    else return matches

  value = if chosen.has(named.value) { chosen_already } else { named.value }
  [combobox.Option { ..named, value }] + matches.filter(it => it != named)
}

fn option_for(id: Text, name: Text) -> combobox.Option {
  combobox.Option { value: id, label: name }
}

view FilterChoice(listed: ListedFilter) {
  <span class="choice">
    <Chip glass={listed.glass}/>
    <span class="muted">{glass.wavelength(listed.glass.details)}</span>
    if listed.slot is not none { <span class="badge success">"In the wheel"</span> }
    if listed.glass.fault is not none { <span class="badge danger">"Out of service"</span> }
  </span>
}
