// Looking up a filter in the cabinet's list.
import ../../src/cabinet { ListedFilter }

pub fn find(filters: [ListedFilter], id: Str) -> read ListedFilter? {
  filters.first_where(listed => listed.glass.id == id)
}

// A filter that no night lists yet can be deleted while it's chosen in a form.
pub fn name_of(filters: [ListedFilter], id: Str) -> Text {
  find(filters, id)?.glass.details.name else "Deleted"
}
