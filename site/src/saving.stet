// The notebook, as the browser keeps it for all its tabs.
import storage
import ./rules/notebook { Notebook, Sheet }
import ./rules/places { Place }

// `on.outside_change` hears what another tab saves.
pub helper saved_notebook(on.outside_change) {
  // Only `:unsent` outlasts a crash of the browser. Until something is saved there, the notebook is
  // the one that the first release kept in `:local`.
  live first_release = storage.slot("notebook", Notebook {})

  live slot = storage.slot(
    "notebook",
    @first_release.value,
    area: :unsent,
    on.outside_change: on.outside_change(),
  )

  pub live notebook = @slot.value

  pub fn write(place: Place, sheet: Sheet, is_lit: Bool) {
    slug = place.slug()
    @slot.change(it => it.write(slug, sheet, is_lit))
  }
}
