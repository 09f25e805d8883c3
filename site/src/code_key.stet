// Which code is which specimen. It's covered until the helper asks, since the measurers are often
// still beside them when a session ends.
import fields
import icons { Icon }
import extra/data_table
import ../../src/desk { Desk }

data KeyRow { specimen: Text, old_code: Text?, code: Text }
KeyRow is fields.Fields

pub view CodeKey(id: Text, desk: Desk) {
  var is_uncovered = false

  <header>
    <h2>"Key for session {desk.session_number}"</h2>
    if @is_uncovered {
      <button on.click={@is_uncovered = false}>"Cover the key"</button>
    }
    <a class="button" href="/studies/{id}/labels"><Icon name={icons.printer}/>"Labels to print"</a>
  </header>
  if @is_uncovered {
    <KeyTable desk={desk} is_checklist={desk.standing.stage is :labeling}/>
  } else {
    <div class="empty">
      <Icon name={icons.eye_off}/>
      <p>"The key is covered, in case a measurer can see your screen."</p>
      <button on.click={@is_uncovered = true}>"Show the key"</button>
    </div>
  }
}

view KeyTable(desk: Desk, is_checklist: Bool) {
  live rows =
    desk.labels.map(it => KeyRow { specimen: it.specimen, old_code: it.old_code, code: it.code })
  live is_relabeling = @rows.any(row => row.old_code is not none)
  live columns = [
    data_table.column("specimen", "Specimen"),
    data_table.column("old_code", "Take off", hidden: not @is_relabeling),
    data_table.column("code", if @is_relabeling { "Put on" } else { "Code" }),
  ]
  live table = data_table.table(@rows, row => row.code, @columns, selectable: is_checklist)

  <data_table.Table table={@table} label="Key" cards={false}>
    view cell(row, field) {
      match field {
        "code" => <span class="code">{row.code}</span>
        "old_code" => <span class="old-code">{row.old_code else ""}</span>
        else => <span class="specimen">{row.specimen}</span>
      }
    }
  </data_table.Table>
  if @rows.size > 25 { <data_table.Footer table={@table}/> }
}
