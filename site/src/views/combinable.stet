// The grid in which the player ticks the pairs of inputs that he can work at once.
import fields
import icons { Icon }
import extra/data_table { Column, column }
import ../player { InputId, Player }
import ../state
import ./chips { InputChip }
import ./tables { all_rows }

data Row { id: Int, name: Text }
pub Row is fields.Fields

// Each input's column has its id as its field.
fn columns_of(player: Player) -> List<Column> {
  [column("name", "Input", sortable: false)]
    + player.equipment().map((id, input) => column("{Int(id)}", input.name, has_data: false))
}

pub view Combinable() {
  live rows = state.player.equipment().map((id, input) => Row { id: Int(id), name: input.name })
  live table = data_table.table(@rows, row => "{row.id}", columns_of(state.player), query: all_rows)

  <section class="panel">
    <hgroup>
      <h2>"What I can do at once"</h2>
      <p>
        "Tick each pair that you can work together. Actions that are needed together only go on ticked pairs."
      </p>
    </hgroup>
    <data_table.Table
      table={@table}
      label="Inputs that combine"
      class="pairs pin-first"
      cards={false}
    >
      view cell(row, field) {
        match field.to_int() {
          some(other) => if other != row.id { <Pair a={InputId(row.id)} b={InputId(other)}/> }
          none => <InputChip id={InputId(row.id)}/>
        }
      }
    </data_table.Table>
  </section>
}

view Pair(a: InputId, b: InputId) {
  can_combine = state.player.can_combine(a, b)

  <button
    class="icon"
    aria-label="{state.player.input_name(a)} with {state.player.input_name(b)}"
    aria-pressed={can_combine}
    on.click={state.change_player(it => it.set_combinable(a, b, not can_combine))}
  >
    if can_combine { <Icon name={icons.check}/> }
  </button>
}
