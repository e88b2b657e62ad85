// Every shift in one table, under the totals of those that match its filter.
import fields
import time
import extra/data_table
import ../office
import ../rules/scores { Score, score_all }
import ../rules/shift { Shift }
import ../rules/summary { Summary, combine }
import ../rules/totals { Totals }
import ../wording { date_text, percent_text, shift_text, span_text }
import ./export_menu { BackupButton, RestoreButton }
import ./minutes_panel { MinutesPanel }
import ./scorecard { Scorecard }

pub data Row {
  id: Text,
  title: Text,
  date: time.Date,
  hours: Text,
  airfield: Text,
  counts: Summary,
  right: Int?,
  parts: List<Totals>,
}

pub Row is fields.Fields

fn row_of(score: Score, shift: Shift) -> Row {
  Row {
    id: score.id,
    title: shift_text(shift),
    date: shift.date,
    hours: span_text(shift.hours),
    airfield: shift.airfield,
    counts: score.counts,
    right: score.right,
    parts: score.parts,
  }
}

pub view ArchiveScreen() {
  live columns = [
    data_table.column("date", "Date"),
    data_table.column("hours", "Hours"),
    data_table.column("airfield", "Airfield", filter: true),
    data_table.column("counts.on_time", "On time", searchable: false),
    data_table.column("counts.mistimed", "Early or late", searchable: false),
    data_table.column("counts.after_event", "After the event", searchable: false),
    data_table.column("counts.misses", "Misses", searchable: false),
    data_table.column("counts.false_alarms", "False alarms", searchable: false),
    data_table.column("counts.flagged", "Spells flagged", searchable: false),
    data_table.column("right", "Minutes right", numeric: true, searchable: false),
  ]
  live rows = score_all(office.saved).map(score => row_of(score, office.saved.shifts[score.id]))
  live table = data_table.table(@rows, row => row.id, @columns)
  live matching = @table.matching_rows()

  <header class="heading">
    <div>
      <h1>"All shifts"</h1>
      <div class="subheading">
        <span>"Totals for {@matching.size} of {@rows.size.with_noun("shift", "shifts")}"</span>
        <BackupButton/>
        <RestoreButton/>
      </div>
    </div>
    <Scorecard summary={combine(@matching.map(row => row.counts))}/>
  </header>
  <MinutesPanel parts={@matching.flat_map(row => row.parts)}/>
  <section class="panel archive" aria-label="Shifts">
    <data_table.DataTable table={@table} label="Shifts">
      view cell(row, field) {
        match field {
          "date" => <button
            class="link"
            aria-label="Open {row.title}"
            on.click={office.open(row.id)}
          >
            {date_text(row.date)}
          </button>
          "right" => "{percent_text(row.right)}"
          else => "{@table.cell_text(row, field)}"
        }
      }
    </data_table.DataTable>
  </section>
}
