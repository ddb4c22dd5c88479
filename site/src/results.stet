// How a song went.
import ./report { Total }
import ./scorecard { Grades, song_score }

pub view Results(grades: Grades) {
  <section class="results" aria-label="Your score">
    <Total score={song_score(grades)}/>
    <table aria-label="Your lines">
      <thead>
        <tr>
          for heading in ["Line", "Notes", "Cracks", "Time", "Score"] {
            <th scope="col">{heading}</th>
          }
        </tr>
      </thead>
      <tbody>
        for index, grade in grades key index {
          <tr>
            <td>{index + 1}</td>
            <td>{grade.verdict.for_notes}</td>
            <td>{grade.verdict.for_breaks}</td>
            <td>{grade.for_time}</td>
            <td>{grade.score()}</td>
          </tr>
        }
      </tbody>
    </table>
  </section>
}
