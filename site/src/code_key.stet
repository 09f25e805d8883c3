// Which code is which specimen. It's covered until the helper asks, since the measurers are often
// still beside them when a session ends.
import fields
import icons { Icon }
import extra/data_table
import ../../share/limits { max_specimens }
import ../../src/desk { Desk }

data KeyRow { specimen: Text, old_code: Text?, code: Text }
KeyRow is fields.Fields

pub view CodeKey(id: Text, desk: Desk) {
  var is_uncovered = false

  <header>
    <h2>"Key for session {desk.session_number}"</h2>
    if @is_uncovered {
      <button on.click={@is_uncovered = false}>"Cover the key"</button>
    }
    <a class="button" href="/studies/{id}/labels"><Icon name={icons.printer}/>"Labels to print"</a>
  </header>
  if @is_uncovered {
    <KeyTable desk={desk} is_checklist={desk.standing.stage is :labeling}/>
  } else {
    <div class="empty">
      <Icon name={icons.eye_off}/>
      <p>"The key is covered, in case a measurer can see your screen."</p>
      <button on.click={@is_uncovered = true}>"Show the key"</button>
    </div>
  }
}

// It's all on one page, so that no specimen is overlooked.
view KeyTable(desk: Desk, is_checklist: Bool) {
  var query = data_table.Query { page_size: max_specimens }
  live rows =
    desk.labels.map(it => KeyRow { specimen: it.specimen, old_code: it.old_code, code: it.code })
  live has_old_codes = @rows.any(row => row.old_code is not none)
  live is_relabeling = @has_old_codes and is_checklist
  live columns = [
    data_table.column("specimen", "Specimen"),
    data_table.column(
      "old_code",
      if @is_relabeling { "Take off" } else { "Old code" },
      hidden: not @has_old_codes,
    ),
    data_table.column("code", if @is_relabeling { "Put on" } else { "Code" }),
  ]
  live table = data_table.table(
    @rows,
    row => row.code,
    @columns,
    @query,
    selectable: is_checklist,
    on.query: @query = value,
  )

  if @has_old_codes and not @is_relabeling {
    <p class="muted">
      "The old codes are from session {desk.session_number - 1}. If a specimen still wears one, change its label."
    </p>
  }
  <data_table.Table table={@table} label="Key" cards={false} class="key-table">
    view cell(row, field) {
      match field {
        "code" => <span class="code">{row.code}</span>
        "old_code" => <span class="old-code">{row.old_code else ""}</span>
        else => <span class="specimen">{row.specimen}</span>
      }
    }
  </data_table.Table>
}
