// The parts that every form is made of.
import icons { Icon }
import text_search
import widgets/combobox
import widgets/dialog

// A click outside doesn't close it, since a stray sip shouldn't throw away what was typed.
// `problem` says why the form can't be saved yet, and shows once he has tried.
pub view EditDialog(
  title: Str,
  problem: Text?,
  can_remove: Bool,
  children: view(),
  on.save,
  on.remove,
  on.close,
) {
  var has_tried = false

  fn save() {
    @has_tried = true
    if problem is not none { return }
    on.save()
    on.close()
  }

  fn remove() {
    on.remove()
    on.close()
  }

  <dialog.AlertDialog aria-labelledby="edit-title" on.close={on.close()}>
    <form on.submit={save()}>
      <h2 id="edit-title">{title}</h2>
      children()
      if @has_tried and problem is some(text) { <p class="alert danger" role="alert">{text}</p> }
      <footer>
        if can_remove {
          <button type="button" class="ghost remove" on.click={remove()}>
            <Icon name={icons.trash_2}/>"Remove"
          </button>
        }
        <button type="button" on.click={on.close()}>"Cancel"</button>
        <button class="primary">"Save"</button>
      </footer>
    </form>
  </dialog.AlertDialog>
}

pub view NameField(edit name: Text) {
  <label>"Name" <input autocomplete="off" maxlength="40" value={edit @name}/></label>
}

// Typing is slow with a mouth joystick, so a likely name can be picked instead.
pub view SuggestedNameField(edit name: Text, suggestions: [Text]) {
  live matches = suggestions.filter(it => it != @name and text_search.contains(it, @name))

  <div class="suggested">
    <label for="suggested-name">"Name"</label>
    <combobox.Combobox
      id="suggested-name"
      maxlength="40"
      text={@name}
      options={@matches}
      no_options=""
      on.input={@name = value}
      on.pick={@name = value}
    >
      view row(suggestion) { {suggestion} }
    </combobox.Combobox>
  </div>
}

// All the options show at once, so that choosing one takes a single click.
pub view OneOf<T: Equal + Owned + Copy>(
  legend: Str,
  options: [T],
  chosen: T?,
  on.choose: T,
  label: view(T),
) {
  <fieldset>
    <legend>{legend}</legend>
    <div class="options">
      for at, option in options key at {
        <button type="button" aria-pressed={option == chosen} on.click={on.choose(option)}>
          label(option)
        </button>
      }
    </div>
  </fieldset>
}

pub view Tick(label: Str, hint: Str, edit is_on: Bool) {
  <label class="tick">
    <input type="checkbox" aria-label={label} aria-description={hint} checked={edit @is_on}/>
    <span>{label} <small>{hint}</small></span>
  </label>
}

pub view AddButton(label: Str, ...button) {<button ...><Icon name={icons.plus}/>{label}</button>}

pub view EditButton(subject: Str, ...button) {
  <button class="ghost icon" aria-label="Edit {subject}" ...><Icon name={icons.pencil}/></button>
}
