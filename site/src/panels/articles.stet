// The treaty, as sentences that can be reworded in place.
import icons { Icon }
import ../attention
import ../gazette
import ../land/grid { Cell }
import ../land/landmark { LandmarkId, with_lost_tag }
import ../land/ways { end_of }
import ../law/border { Leg }
import ../law/clause { Clause, Phrase }
import ../law/drafting
import ../law/proposal { Proposal }
import ../law/territory { Republic }
import ../law/treaty { article }
import ../notices
import ../session

pub view Articles() {
  <p class="preamble">{preamble()}</p>
  for republic in Republic.all {
    notice = notices.about_port(republic, session.settled.legs, session.era.land) else continue
    <p class="landless" role="status">{notice}</p>
  }
  <ol id="articles" class="articles" tabindex="-1">
    for position, clause in session.wording.clauses key position {
      leg = session.settled.legs.get(position) else continue
      <Article position={position} clause={clause} leg={leg}/>
    }
  </ol>
  if session.is_drafting and session.wording.clauses.size < treaty.most_clauses {
    <button class="ghost small" on.click={add_article()}>
      <Icon name={icons.plus}/>"Add an article"
    </button>
  }
  if session.is_open and session.next_vent is some(vent) {
    <p class="omen">"Smoke is rising from the {gazette.flank(vent)} flank."</p>
  }
}

fn preamble() -> Str {
  if session.is_erupting {
    return "The mountain is erupting. The words stay the same, so watch the line."
  }

  if not session.is_open { return "The treaty as it stood in this year." }
  if session.amended is not none {
    return "This generation has had its one amendment. Withdraw it to amend another article instead."
  }

  if not session.is_drafting {
    return "This generation may amend one article, or leave the words alone."
  }

  "Two republics share a volcano, and you are to word their border. Change any phrase or landmark, and the line follows. Keep the families at peace if you can, for the ground won’t keep still."
}

view Article(position: Int, clause: Clause, leg: Leg) {
  live can_change = session.can_change(position)
  live is_amended = session.amended == position
  live half_made = session.sitting.half_made_in(position)
  live shown = @half_made else Proposal.of(clause)

  // The focus picks an article out on the map, so one that has no lists takes the focus itself.
  <li
    class="article"
    tabindex={if @can_change { none } else { some(0) }}
    class.flagged={leg is :flagged(_)}
    class.amended={@is_amended}
    on.pointerenter={attention.point_out(:article(position))}
    on.pointerleave={attention.point_out(none)}
    on.focusin={attention.point_out(:article(position))}
    on.focusout={attention.point_out(none)}
  >
    <header>
      <h3>{article(position)}</h3>
      if @can_change {
        <PhrasePicker position={position} shown={@shown} near={end_of(leg.way())}/>
      }
      if session.is_drafting and clause.phrase.part == :middle {
        <button
          class="ghost icon small"
          aria-label="Strike out {article(position)}"
          on.click={strike_out(position, event)}
        >
          <Icon name={icons.x}/>
        </button>
      }
    </header>
    if @can_change {
      <Blanks position={position} shown={@shown}/>
    } else {
      <p class="sentence">{clause.sentence(session.landmarks)}</p>
    }
    if @half_made is not none {
      <div class="in-force">
        <p role="status">
          "The new phrase isn’t yet in force. Until every blank is filled, the treaty reads:"
        </p>
        <p class="sentence">{clause.sentence(session.landmarks)}</p>
      </div>
    }
    if notices.about_leg(leg, clause, session.era.land, session.landmarks) is some(notice) {
      <p class="trouble"><Icon name={icons.flag}/><span>{notice}</span></p>
    }
    if @is_amended { <FormerWords position={position}/> }
  </li>
}

view PhrasePicker(position: Int, shown: Proposal, near: Cell) {
  fn is_offered(phrase: Phrase) -> Bool {
    session.sitting.rephrased(position, phrase, near, session.era.land) is not none
  }

  <select
    class="phrase"
    aria-label="Phrase of {article(position)}"
    value={shown.phrase}
    on.change={session.make(:rephrase(position, value, near))}
  >
    for phrase in Phrase.all {
      if phrase.part != shown.phrase.part { continue }
      <option value={phrase.name} disabled={not is_offered(phrase)}>{phrase.label}</option>
    }
  </select>
}

view Blanks(position: Int, shown: Proposal) {
  <p class="sentence">
    for blank, piece in shown.phrase.pieces() key blank {
      {piece}
      name = shown.names.get(blank) else continue
      <Blank position={position} shown={shown} blank={blank} name={name}/>
    }
  </p>
}

// A lost landmark stays in its blank, and an empty blank stays empty, until the commissioner picks.
view Blank(position: Int, shown: Proposal, blank: Int, name: LandmarkId?) {
  live choices = drafting.choices(shown.phrase.blank, session.era.land)
  live lost = if name is some(id) and not @choices.has(id) { name } else { none }

  <select
    class="blank"
    class.empty={name is none}
    class.lost={@lost is not none}
    aria-label="{if blank == 0 { "Landmark" } else { "Second landmark" }} in {article(position)}"
    value={name}
    on.change={if value is some(id) { session.make(:pick(position, blank, id)) }}
  >
    if name is none {
      <option value="" disabled>"choose a {shown.phrase.blank.name}"</option>
    }
    if @lost is some(id) {
      <option value={id} disabled>
        {with_lost_tag(shown.phrase.name_of(id, session.landmarks))}
      </option>
    }
    for choice in @choices {
      <option value={choice}>{shown.phrase.name_of(choice, session.landmarks)}</option>
    }
  </select>
}

view FormerWords(position: Int) {
  former = session.commission.inherited(session.generation).clauses.get(position) else return

  <p class="former">
    <del>{former.sentence(session.landmarks)}</del>
    if session.is_open {
      <button class="link" on.click={session.make(:withdraw)}>"Withdraw the amendment"</button>
    }
  </p>
}

fn add_article() {
  legs = session.settled.legs
  session.make(:add_article(end_of(legs[legs.size - 2].way())))
}

// The next article moves up under the pointer and the focus, and a second press mustn't take it
// too.
fn strike_out(position: Int, event: PointerEvent) {
  if event.click_count > 1 { return }
  session.make(:strike_out(position))
  Window.focus("articles")
}
