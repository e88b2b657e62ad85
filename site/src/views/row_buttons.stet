// The buttons at the end of a table's row. `name` says which row it is, for a screen reader.
import icons { Icon }

pub view RowButtons(name: Str, on.edit, on.delete, can_delete: Bool = true) {
  <div class="row-buttons">
    <button class="ghost icon small" aria-label="Edit {name}" data-tip="Edit" on.click={on.edit()}>
      <Icon name={icons.pencil}/>
    </button>
    if can_delete { <DeleteButton name={name} on.delete={on.delete()}/> }
  </div>
}

// The second click of a double click would land on the row that moves up.
pub view DeleteButton(name: Str, on.delete) {
  <button
    class="ghost icon small"
    aria-label="Delete {name}"
    data-tip="Delete"
    on.click={if event.click_count < 2 { on.delete() }}
  >
    <Icon name={icons.trash_2}/>
  </button>
}
