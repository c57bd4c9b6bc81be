// The commission's final report.
import ../history
import ../law/treaty { article }
import ../session
import ../settlement
import ../verdict
import ./pieces { FamilyLink, Star }

pub view Report() {
  live percent = verdict.percent_at_peace(session.lots_so_far)
  live kept = session.promises.count(one => session.settled.has_peace(one.family))
  live is_amended =
    session.commission.wordings.any(words => words != session.commission.wordings[0])
  live unamended = settlement.chronicle(
    session.commission.wordings.map(_ => session.commission.wordings[0]),
    session.eras,
  ).map(settled => settled.lots)

  <section class="report">
    <h2>{verdict.honor(@percent, @kept).sentence}</h2>
    <p class="score">
      "Over eight generations, " <strong>"{@percent}%"</strong> " of families were at peace."
      if @is_amended {
        " With the treaty left as you signed it, that would have been "
        <strong>"{verdict.percent_at_peace(@unamended)}%"</strong> "."
      }
    </p>
    if verdict.why_no_statue(@percent, @kept) is some(reason) { <p class="no-statue">{reason}</p> }
    <Promises/>
    if verdict.most_traveled(session.lots_so_far) is some((id, changes)) {
      <p class="traveled">
        "The " <FamilyLink id={id}>"{session.era.families[id].surname} family"</FamilyLink>
        " changed country {how_often(changes)}, and nobody did so more often."
      </p>
    }
    <ol>
      for generation, lots in session.lots_so_far key generation {
        <li>
          <strong>"{history.year_of(generation)} "</strong>
          <span>"{deed(generation)} "</span>
          <span class="muted">"{settlement.at_peace(lots)} of {lots.size}"</span>
        </li>
      }
    </ol>
    <p class="muted">"The thin lines on the map are the borders of earlier generations."</p>
  </section>
}

view Promises() {
  if session.promises.is_empty() {
    <p>"You gave no family your word."</p>
  } else {
    <h3><Star/>"Families who have your word"</h3>
    <ul class="promises">
      for promise in session.promises {
        one = session.era.families.get(promise.family) else continue
        <li>
          <strong>"{history.year_of(promise.generation)} "</strong>
          <div><FamilyLink id={promise.family}>{one.surname}</FamilyLink></div>
          if session.settled.has_peace(promise.family) {
            <div>"At peace in {session.era.year}"</div>
          } else {
            <div class="danger">"Not at peace in {session.era.year}"</div>
          }
        </li>
      }
    </ul>
  }
}

fn how_often(times: Int) -> Text {
  match times {
    1 => "once"
    2 => "twice"
    else => "{times} times"
  }
}

fn deed(generation: Int) -> Text {
  if generation == 0 { return "The treaty was signed." }
  position = session.commission.amended(generation) else return "The words were left alone."
  clause = session.commission.wordings[generation].clauses[position]
  "{article(position)}: {clause.sentence(session.landmarks)}"
}
