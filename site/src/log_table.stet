// The list of finished rotors.
import fields
import icons { Icon }
import locale
import extra/data_table
import widgets/dialog
import ./facts { Fact, FactOf }
import ./logbook
import ./new_job
import ./record { Record }
import ./record_sheet { RecordSheet }

data Line { id: Text }
Line is fields.Fields

// The key of the record that's open for printing.
var printing: Text? = none

pub view LogTable() {
  <section id="log" class="panel screen-only" aria-label="Log" tabindex="-1">
    <h2>"Log"</h2>
    <Trouble/>
    if not logbook.records.is_empty() {
      // A new record takes the table back to its first page.
      <Records key={logbook.newest_first.first()}/>
    } else if not logbook.is_loading
        and not logbook.is_unavailable
        and logbook.unreadable_count == 0 {
      <p class="note">"No rotors are logged yet. You can log one once it has a check run."</p>
    }
  </section>
  if @printing is some(id) and logbook.records.get(id) is some(record) {
    <RecordSheet record={record} on.close={@printing = none}/>
  }
}

view Trouble() {
  if logbook.is_unavailable {
    <p class="alert danger" role="alert">
      "The log can't be read, so records may be missing here. Nothing in it has been overwritten."
    </p>
  }
  if logbook.unreadable_count > 0 {
    <p class="alert danger" role="alert">
      "{logbook.unreadable_count.with_noun("record", "records")} in the log can't be read. Nothing has been overwritten."
    </p>
  }
  if logbook.has_failed {
    <p class="alert danger" role="alert">
      "The log couldn't be saved, so its latest changes will be lost when this page closes."
    </p>
  }
}

view Records() {
  live columns = Fact.all.map(
    fact => data_table.column(fact.name, fact.label, sortable: false, has_data: false)
  ) + [data_table.actions_column("Actions", width: 200)]
  live table = data_table.table(logbook.newest_first.map(id => Line { id }), it => it.id, @columns)

  <data_table.Table table={@table} label="Finished rotors" class="in-pane">
    view cell(line, field) { <Cell id={line.id} field={field}/> }
  </data_table.Table>
  if @table.page_count > 1 { <data_table.Footer table={@table}/> }
}

view Cell(id: Str, field: Str) {
  record = logbook.records.get(id) else return

  if Fact.from_name(field) is some(fact) {
    <FactOf record={record} fact={fact}/>
  } else {
    <Actions id={id} record={record}/>
  }
}

view Actions(id: Str, record: Record) {
  <div class="actions">
    if record.lent is not none {
      <button class="small" on.click={new_job.begin(copy record)}>"Start from this"</button>
    }
    <button
      class="ghost icon small"
      aria-label="Print {record.name}"
      data-tip="Print"
      on.click={@printing = id}
    >
      <Icon name={icons.printer}/>
    </button>
    <button
      class="ghost icon small"
      aria-label="Delete {record.name}"
      data-tip="Delete"
      on.click={ask_to_delete(id, record)}
    >
      <Icon name={icons.trash_2}/>
    </button>
  </div>
}

action ask_to_delete(id: Text, record: Record) {
  skip if running

  question = "Delete “{record.name}” from the log?"
  detail = "It was logged on {locale.date_time(record.logged_at)}. Undo can't bring it back."
  if await dialog.confirm(question, detail: detail, accept: "Delete", is_destructive: true) {
    logbook.delete(id)
    Window.focus("log")
  }
}
