// The commission's final report.
import ../history
import ../law/treaty { article }
import ../session
import ../settlement
import ../verdict
import ./register { FamilyLink }

pub view Report() {
  live percent = verdict.percent_at_peace(session.lots_so_far)
  live is_amended =
    session.commission.wordings.any(words => words != session.commission.wordings[0])
  live unamended = settlement.chronicle(
    session.commission.wordings.map(_ => session.commission.wordings[0]),
    session.eras,
  ).map(settled => settled.lots)

  <section class="report">
    <h2>{verdict.honor(@percent)}</h2>
    <p class="score">
      "Over eight generations, " <strong>"{@percent}%"</strong> " of families were at peace."
      if @is_amended {
        " With the treaty left as you signed it, that would have been "
        <strong>"{verdict.percent_at_peace(@unamended)}%"</strong> "."
      }
    </p>
    if verdict.most_traveled(session.lots_so_far) is some((id, changes)) {
      <p class="traveled">
        "The " <FamilyLink id={id}>"{session.era.families[id].surname} family"</FamilyLink>
        " changed country {how_often(changes)}, and nobody did so more often."
      </p>
    }
    <ol>
      for generation, lots in session.lots_so_far key generation {
        <li>
          <strong>"{history.year_of(generation)} "</strong>
          <span>"{deed(generation)} "</span>
          <span class="muted">"{settlement.at_peace(lots)} of {lots.size}"</span>
        </li>
      }
    </ol>
    <p class="muted">"The thin lines on the map are the borders of earlier generations."</p>
  </section>
}

fn how_often(times: Int) -> Text {
  match times {
    1 => "once"
    2 => "twice"
    else => "{times} times"
  }
}

fn deed(generation: Int) -> Text {
  if generation == 0 { return "The treaty was signed." }
  position = session.commission.amended(generation) else return "The words were left alone."
  clause = session.commission.wordings[generation].clauses[position]
  "{article(position)}: {clause.sentence(session.era.land.landmarks)}"
}
