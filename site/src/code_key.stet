// Which code is which specimen. It's covered until the helper asks, since the measurers are often
// still beside them when a session ends.
import icons { Icon }
import extra/data_table
import ../../share/limits { max_specimens }
import ../../src/desk { Desk }
import ../../src/study { Stage }

pub view CodeKey(id: Text, desk: Desk) {
  var is_uncovered = false

  <header>
    <h2>"Key for session {desk.session_number}"</h2>
    if @is_uncovered {
      <button on.click={@is_uncovered = false}>"Cover the key"</button>
    }
    <a class="button" href="/studies/{id}/labels"><Icon name={icons.printer}/>"Labels to print"</a>
  </header>
  if @is_uncovered {
    <KeyTable desk={desk}/>
  } else {
    <div class="empty">
      <Icon name={icons.eye_off}/>
      <p>"The key is covered, in case a measurer can see your screen."</p>
      <button on.click={@is_uncovered = true}>"Show the key"</button>
    </div>
  }
}

// What the helper needs the key for. While they label, it has a box to tick for each specimen.
table Purpose     | old_heading: Str? | new_heading: Str | is_checklist: Bool {
  first_labeling  | none              | "Code"           | true
  first_measuring | none              | "Code"           | false
  relabeling      | "Take off"        | "Put on"         | true
  later_measuring | "Old code"        | "Code"           | false
}

table purpose_at(stage: Stage, session_number: Int) -> Purpose {
  :labeling | 1 => :first_labeling
  :labeling | _ => :relabeling
  _         | 1 => :first_measuring
  _         | _ => :later_measuring
}

fn columns_for(purpose: Purpose) -> List<data_table.Column> {
  var columns: List<data_table.Column> = [data_table.column("specimen", "Specimen")]
  if purpose.old_heading is some(heading) { columns.push(data_table.column("old_code", heading)) }
  columns.push(data_table.column("code", purpose.new_heading))
  columns
}

// It's all on one page, so that no specimen is overlooked.
view KeyTable(desk: Desk) {
  var query = data_table.Query { page_size: max_specimens }
  live purpose = purpose_at(desk.standing.stage, desk.session_number)
  live columns = columns_for(@purpose)
  live table = data_table.table(
    desk.key_rows,
    row => row.code,
    @columns,
    @query,
    selectable: @purpose.is_checklist,
    on.query: @query = value,
  )

  if @purpose is :later_measuring {
    <p class="muted">
      "The old codes are from session {desk.session_number - 1}. If a specimen still wears one, change its label."
    </p>
  }
  <data_table.Table table={@table} label="Key" cards={false} class="key-table">
    view cell(row, field) {
      match field {
        "code" => <span class="code">{row.code}</span>
        "old_code" => <span class="old-code">{row.old_code else ""}</span>
        else => <span class="specimen">{row.specimen}</span>
      }
    }
  </data_table.Table>
}
