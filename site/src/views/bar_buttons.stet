// The buttons that add, copy and delete bars.
import icons { Icon }
import widgets/menus
import ../state/selection

pub view BarButtons() {
  <menus.Menu class="ghost">
    view label() { <Icon name={icons.plus}/> "Add bars" }
    for count in [1, 4, 8] {
      <menus.MenuItem disabled={not selection.can_add(count)} on.click={selection.add_after(count)}>
        "{count.with_noun("bar", "bars")} after"
      </menus.MenuItem>
    }
    <menus.MenuItem disabled={not selection.can_add(1)} on.click={selection.add_before()}>
      "1 bar before"
    </menus.MenuItem>
  </menus.Menu>
  <button
    class="icon ghost"
    aria-label="Duplicate bars"
    data-tip="Duplicate"
    disabled={not selection.can_add(selection.span.count())}
    on.click={selection.duplicate()}
  >
    <Icon name={icons.copy_plus}/>
  </button>
  <button
    class="icon ghost"
    aria-label="Delete bars"
    data-tip="Delete"
    disabled={not selection.can_delete}
    on.click={selection.delete()}
  >
    <Icon name={icons.trash_2}/>
  </button>
}
