// The treaty, as sentences that can be reworded in place.
import icons { Icon }
import ../attention
import ../gazette
import ../land/grid { Cell }
import ../land/landmark { LandmarkId }
import ../law/border { Leg }
import ../law/clause { Clause, Phrase }
import ../law/drafting
import ../law/treaty { article }
import ../notices
import ../session

pub view Articles() {
  <p class="preamble">{preamble()}</p>
  <ol class="articles" tabindex="-1">
    for position, clause in session.wording.clauses key position {
      leg = session.settled.legs.get(position) else continue
      <Article position={position} clause={clause} leg={leg}/>
    }
  </ol>
  if session.is_drafting and session.wording.clauses.size < treaty.most_clauses {
    <button class="ghost small" on.click={add_article()}>
      <Icon name={icons.plus}/>"Add an article"
    </button>
  }
  if session.is_open and session.next_vent is some(vent) {
    <p class="omen">"Smoke is rising from the {gazette.flank(vent)} flank."</p>
  }
}

fn preamble() -> Str {
  if session.is_erupting {
    return "The mountain is erupting. The words stay the same, so watch the line."
  }

  if not session.is_open { return "The treaty as it stood in this year." }
  if session.amended is not none {
    return "This generation has had its one amendment. Withdraw it to amend another article instead."
  }

  if not session.is_drafting {
    return "This generation may amend one article, or leave the words alone."
  }

  "Two republics share a volcano, and you are to word their border. Change any phrase or landmark, and the line follows. Keep the families at peace if you can, for the ground won’t keep still."
}

view Article(position: Int, clause: Clause, leg: Leg) {
  live can_change = session.can_change(position)
  live is_amended = session.amended == position

  <li
    class="article"
    class.flagged={leg is :flagged(_)}
    class.amended={@is_amended}
    on.pointerenter={attention.point_out(:article(position))}
    on.pointerleave={attention.point_out(none)}
    on.focusin={attention.point_out(:article(position))}
    on.focusout={attention.point_out(none)}
  >
    <header>
      <h3>{article(position)}</h3>
      if @can_change {
        <PhrasePicker position={position} clause={clause} near={end_of(leg)}/>
      }
      if session.is_drafting and clause.phrase.part == :middle {
        <button
          class="ghost icon small"
          aria-label="Strike out {article(position)}"
          on.click={session.reword(session.wording.without(position))}
        >
          <Icon name={icons.x}/>
        </button>
      }
    </header>
    if @can_change {
      <Blanks position={position} clause={clause}/>
    } else {
      <p class="sentence">{clause.sentence(session.era.land.landmarks)}</p>
    }
    if notices.about_leg(leg, clause, session.era.land) is some(notice) {
      <p class="trouble"><Icon name={icons.flag}/><span>{notice}</span></p>
    }
    if @is_amended { <FormerWords position={position}/> }
  </li>
}

view PhrasePicker(position: Int, clause: Clause, near: Cell) {
  fn rephrased(phrase: Phrase) -> Clause? {
    inherited = try session.commission.inherited(session.generation).clauses.get(position)
    drafting.rephrased(clause, inherited, phrase, near, session.era.land)
  }

  fn rephrase(phrase: Phrase) { replace_clause(position, rephrased(phrase) else return) }

  <select
    class="phrase"
    aria-label="Phrase of {article(position)}"
    value={clause.phrase}
    on.change={rephrase(value)}
  >
    for phrase in Phrase.all {
      if phrase.part != clause.phrase.part { continue }
      <option value={phrase.name} disabled={rephrased(phrase) is none}>{phrase.label}</option>
    }
  </select>
}

view Blanks(position: Int, clause: Clause) {
  <p class="sentence">
    for blank, piece in clause.phrase.pieces() key blank {
      {piece}
      id = clause.names.get(blank) else continue
      <Blank position={position} clause={clause} blank={blank} id={id}/>
    }
  </p>
}

// A lost landmark stays in its blank until the commissioner picks another.
view Blank(position: Int, clause: Clause, blank: Int, id: LandmarkId) {
  live landmarks = session.era.land.landmarks
  live choices = drafting.choices(clause.phrase.blank, session.era.land)

  <select
    class="blank"
    class.lost={not @choices.has(id)}
    aria-label="{if blank == 0 { "Landmark" } else { "Second landmark" }} in {article(position)}"
    value={id}
    on.change={replace_clause(position, drafting.with_name(clause, blank, value))}
  >
    if not @choices.has(id) {
      <option value={id} disabled>"{clause.name_of(id, @landmarks)} (lost)"</option>
    }
    for choice in @choices {
      <option value={choice}>{clause.name_of(choice, @landmarks)}</option>
    }
  </select>
}

view FormerWords(position: Int) {
  former = session.commission.inherited(session.generation).clauses.get(position) else return

  <p class="former">
    <del>{former.sentence(session.era.land.landmarks)}</del>
    if session.is_open {
      <button class="link" on.click={session.withdraw_amendment()}>"Withdraw the amendment"</button>
    }
  </p>
}

fn replace_clause(position: Int, clause: Clause) {
  session.reword(session.wording.with_replaced(position, clause))
}

fn add_article() {
  legs = session.settled.legs
  clause =
    drafting.new_clause(session.wording, end_of(legs[legs.size - 2]), session.era.land) else return
  session.reword(session.wording.with_added(clause))
}

fn end_of(leg: Leg) -> Cell { leg.way()[leg.way().size - 1] }
