// Every reading, to search, sort and download.
import browser
import icons { Icon }
import extra/data_table { DataTable }
import ./format { Format }
import ./records { Record }

pub view RecordTable(rows: List<Record>, title: Text, format: Format) {
  live columns = [
    data_table.column("specimen", "Specimen"),
    data_table.column("measurer", "Measurer", filter: true),
    data_table.column("code", "Code"),
    data_table.column("status", "Status", filter: true),
    data_table.column("session", "Session"),
    data_table.column("reading", "Reading ({format.unit})"),
  ]
  live table = data_table.table(
    rows,
    row => "{row.position}",
    @columns,
    default_sort: "specimen,measurer,session",
  )

  <section id="records">
    <header>
      <h2>"Every reading, decoded"</h2>
      <button
        class="screen-only"
        on.click={Files.download(File([records.as_csv(rows, format)], "{title}.csv"))}
      >
        <Icon name={icons.download}/>"Download CSV"
      </button>
    </header>
    <DataTable table={@table} label="Readings">
      view cell(row, field) {
        match field {
          "code" => <span class="code">{row.code}</span>
          "status" => <span
            class={if row.status == "Measured" { "muted" } else { "badge warning" }}
          >
            {row.status}
          </span>
          "reading" => <b>{row.reading.map(it => format.reading(it)) else "–"}</b>
          else => "{@table.cell_text(row, field)}"
        }
      }
    </DataTable>
  </section>
}
