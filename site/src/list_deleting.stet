// The question that's asked wherever a list can be deleted.
import widgets/dialog

pub fn confirm_deleting(name: Text) -> Bool {
  await dialog.confirm("Delete “{name}”?", accept: "Delete list", is_destructive: true)
}
