// The dialog for saying which weights the tray has.
import fields
import icons { Icon }
import extra/data_table
import widgets/dialog
import widgets/toasts
import ./bench
import ./entry { MassField }
import ./figures { grams }
import ./piece { Piece }
import ./rotor { Grams, TrayCount, max_in_tray }

data Stock { mass: Grams, in_tray: Int, on_rotor: Int }
Stock is fields.Fields

pub view TrayEditor(on.close) {
  live columns = [
    data_table.column("mass", "Weight", sortable: false),
    data_table.column("in_tray", "In the tray", sortable: false),
    data_table.column("on_rotor", "On the rotor", sortable: false),
    data_table.actions_column("Remove"),
  ]
  live stocks = bench.rotor.sizes().map(mass => Stock {
    mass,
    in_tray: bench.rotor.in_tray(mass),
    on_rotor: bench.rotor.in_use(mass),
  })

  live table = data_table.table(@stocks, stock => "{stock.mass}", @columns)

  <dialog.Dialog aria-label="Edit the tray" on.close={on.close()}>
    <h2>"What's in the tray?"</h2>
    <p>
      "Suggestions use only these weights. "
      "The counts are of the tray's weights that the drawing doesn't show, wherever they are now. "
      if bench.rotor.tray_trial is some(mass) and not bench.rotor.keeps_trial {
        // A weight of its size on the drawing may be the trial weight itself.
        if bench.rotor.in_use(mass) == 0 {
          "Count the {grams(mass)} trial weight, since it comes back to the tray."
        }
      } else {
        "Don't count the trial weight."
      }
    </p>
    <data_table.Table table={@table} label="Weights" empty="The tray is empty." cards={false}>
      view cell(stock, field) { <Cell stock={stock} field={field}/> }
    </data_table.Table>
    <NewSize/>
    <footer><button class="primary" on.click={on.close()}>"Done"</button></footer>
  </dialog.Dialog>
}

view Cell(stock: Stock, field: Str) {
  match field {
    "mass" => <span class="mass">
      <Piece class="token" slot={:weight(stock.mass)}/>{grams(stock.mass)}
    </span>
    "in_tray" => <CountField stock={stock}/>
    "on_rotor" => "{stock.on_rotor}"
    else => <button
      class="ghost icon small"
      aria-label="Remove the {grams(stock.mass)} size"
      on.click={bench.change(job => job.rotor.drop_size(stock.mass))}
    >
      <Icon name={icons.trash_2}/>
    </button>
  }
}

// A count is stored at each key, since Escape can close the dialog without the field being left.
view CountField(stock: Stock) {
  var typed: Int? = stock.in_tray

  task follow {
    restart on stock.in_tray

    @typed = stock.in_tray
  }

  <input
    type="number"
    class="count"
    min="0"
    max={max_in_tray}
    aria-label="How many of {grams(stock.mass)}"
    value={edit @typed}
    on.input={if @typed is some(number) { set_count(stock.mass, number, is_typed: true) }}
    on.blur={@typed = stock.in_tray}
  />
}

fn set_count(mass: Grams, number: Int, is_typed: Bool = false) {
  count = TrayCount.of(number) else return toasts.show("A count has to be from 0 to {max_in_tray}.")
  bench.change(job => job.rotor.stock(mass, count), is_typed: is_typed)
}

view NewSize() {
  var typed: Grams? = none

  // A size that's there already gets one more.
  fn add() {
    mass = @typed else return
    set_count(mass, bench.rotor.in_tray(mass) + 1)
    @typed = none
  }

  <form on.submit={add()}>
    <MassField
      label="Another weight"
      aria-label="Another weight"
      mass={@typed}
      on.enter={@typed = value}
    />
    <button disabled={@typed is none}>"Add"</button>
  </form>
}
