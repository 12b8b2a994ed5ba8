// The sheet to print or save, for whoever sets up the game and the adapter.
import browser
import fields
import icons { Icon }
import extra/data_table { Column, column }
import ../layout { Layout }
import ../player { InputId }
import ../sheet { introduction, notes_for, setting, sheet_text, used_inputs }
import ../state
import ../wording { layer_name }
import ./chips { InputChip }
import ./locks { LockButton, LockNote }
import ./tables { all_rows }

fn download() {
  text = sheet_text(state.game.name, state.layouts, state.workspace.long_press_time)
  Files.download(File([text], "{state.game.name} setup.txt"))
}

pub view SheetScreen() {
  <article class="panel paper">
    <header>
      <hgroup>
        <h2>"Setup sheet for {state.game.name}"</h2>
        <p>{introduction(state.layouts, state.workspace.long_press_time)}</p>
      </hgroup>
      <div class="row screen-only">
        <LockButton/>
        <button on.click={download()}><Icon name={icons.download}/>"Save as text"</button>
        <button class="primary" on.click={Window.print()}>
          <Icon name={icons.printer}/>"Print or save as PDF"
        </button>
      </div>
    </header>
    <LockNote/>
    for at, layout in state.layouts key at {
      <section class="mode layers-{layout.layer_count}">
        <h3>{layout.mode.name}</h3>
        if layout.layer_count > 0 { <Settings layout={layout}/> }
        <div class="notes">
          for notes in notes_for(layout) key notes.heading {
            <h4>{notes.heading}</h4>
            <ul class="bare">
              for index, line in notes.lines key index { <li>{line}</li> }
            </ul>
          }
        </div>
      </section>
    }
  </article>
}

data Row { id: Int, name: Text }
pub Row is fields.Fields

// Each layer's column has its number as its field.
fn columns_of(layout: Layout) -> List<Column> {
  [column("name", "Input", sortable: false)] + List.filled_by(
    layout.layer_count,
    layer => column("{layer}", layer_name(layer), has_data: false),
  )
}

view Settings(layout: Layout) {
  live rows = used_inputs(layout).map(id => Row { id: Int(id), name: layout.player.input_name(id) })
  live table = data_table.table(@rows, row => "{row.id}", columns_of(layout), query: all_rows)

  <data_table.Table
    table={@table}
    label="Settings for {layout.mode.name}"
    class="settings"
    cards={false}
  >
    view cell(row, field) {
      match field.to_int() {
        some(layer) => "{setting(layout, layer, InputId(row.id)) else "–"}"
        none => <InputChip id={InputId(row.id)}/>
      }
    }
  </data_table.Table>
}
