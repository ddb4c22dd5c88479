// How a song went.
import fields
import extra/data_table
import ./report { Total }
import ./scorecard { Grades, song_score }

data Row { line: Int, notes: Int, cracks: Int, time: Int, score: Int }
Row is fields.Fields

// Only this needs the table's code, so that is fetched while the page is idle.
pub lazy view Results(grades: Grades) {
  live rows = List.filled_by(grades.size, index => Row {
    line: index + 1,
    notes: grades[index].verdict.for_notes,
    cracks: grades[index].verdict.for_breaks,
    time: grades[index].for_time,
    score: grades[index].score(),
  })

  live columns = ["Line", "Notes", "Cracks", "Time", "Score"].map(
    label => data_table.column(label.lower_ascii(), label, sortable: false)
  )
  live table = data_table.table(@rows, row => "{row.line}", @columns)

  <section class="results" aria-label="Your score">
    <Total score={song_score(grades)}/>
    <data_table.Table table={@table} label="Your lines" cards={false}/>
  </section>
}
