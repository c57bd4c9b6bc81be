// The news of the latest eruption, and the letters that it brought.
import icons { Icon }
import ../answers
import ../attention
import ../law/treaty { article }
import ../people/letters { Letter }
import ../post
import ../session
import ./new_name { NewName }
import ./offers { Offers }
import ./pieces { FamilyLink }

pub view Inbox() {
  if not post.news.is_empty() { <Gazette/> }
  if post.all.is_empty() {
    <p class="preamble">"There are no letters. Nobody has anything to complain of."</p>
  }
  for i, letter in post.all key (letter.from, letter.occasion) {
    text = post.texts.get(i) else continue
    <Envelope letter={letter} text={text}/>
  }
}

view Gazette() {
  <section class="gazette">
    <h2>"The eruption of {session.era.year}"</h2>
    <ul>
      for item in post.news { <li>{item}</li> }
    </ul>
    for position, leg in session.settled.legs key position {
      if leg is :flagged(_) {
        <p class="warning-line">
          <Icon name={icons.flag}/>"{article(position)} is flagged, since it names what is gone."
        </p>
      }
    }
    if session.is_open {
      <div class="row">
        <button class="small" on.click={attention.turn_to(:treaty)}>
          <Icon name={icons.feather}/>"Amend an article"
        </button>
        for id in session.nameable key (session.commission.island, id) { <NewName id={id}/> }
      </div>
    }
  </section>
}

view Envelope(letter: Letter, text: Str) {
  writer = session.era.families.get(letter.from) else return

  <article
    class="letter"
    class.answered={post.is_answered(letter)}
    on.pointermove={attention.point_out(:family(letter.from))}
    on.pointerleave={attention.point_out(none)}
  >
    <p class="body">"Commissioner, "<br/>{text}</p>
    <footer>
      <span class="signature">
        <FamilyLink id={letter.from}>"{writer.full_name()}, {writer.trade.title}"</FamilyLink>
      </span>
      if post.is_answered(letter) {
        <span class="badge success">"Put right by your amendment"</span>
      } else if letter.grievance is some(grievance) {
        <span class="badge danger">{grievance.label()}</span>
      }
    </footer>
    if answers.can_answer(letter) {
      <button
        class="answer small"
        aria-label="Answer {writer.full_name()}"
        aria-expanded={answers.is_answering(letter)}
        on.click={offers.toggle(letter.from, event)}
      >
        "Answer"
        <Icon
          name={if answers.is_answering(letter) { icons.chevron_up } else { icons.chevron_down }}
        />
      </button>
    }
  </article>
  if answers.is_answering(letter) { <Offers writer={letter.from} surname={writer.surname}/> }
}
